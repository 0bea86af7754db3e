// The pieces that a box is drawn with, on every screen.
import icons { Icon }
import ../../src/boxes { ListedBox }
import ../../src/rooms { ListedRoom }
import ../../src/stages { Stage }

// A box's number, as if it were written on cardboard.
pub view Carton(number: Int) { <span class="carton">"{number}"</span> }

pub view StageBadge(stage: Stage) {
  <span class="badge stage is-{stage.name}">{stage.label}</span>
}

pub view FragileMark() {
  <span class="fragile"><Icon name={icons.wine}/>"Fragile"</span>
}

// Where someone has come across a box.
pub view Sighting(box: ListedBox) {
  if box.seen_in is some(room) {
    <span class="badge warning sighting"><Icon name={icons.eye}/>"Seen in {room}"</span>
  }
}

// The options of a select that has no room chosen at first.
pub view RoomOptions(rooms: [ListedRoom]) {
  <option value="">"Choose a room"</option>
  for room in rooms { <option value={room.id}>{room.name}</option> }
}

// Where a box was found elsewhere, or else what the movers have recorded about it.
pub fn whereabouts(box: ListedBox) -> Text {
  if box.found_in is some(room) { return "Found in {room}" }
  load = box.load else return "Not ticked onto any load"
  if box.left_in is some(room) { return "Left in {room} from load {load}" }
  if box.is_load_open { "On load {load}" } else { "Went on load {load}, with no room recorded" }
}
