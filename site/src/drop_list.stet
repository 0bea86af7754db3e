// A load's boxes, under the rooms that they're for. A mover records where each was left.
import calls
import icons { Icon }
import widgets/menus
import ../../src/load_sheets { Rider }
import ../../src/loads
import ../../src/rooms { ListedRoom }
import ../../src/stages { Stage }
import ./box_parts { Carton, FragileMark }

pub view DropList(riders: [Rider], rooms: [ListedRoom]) {
  <div class="stack roomy drops">
    if riders.is_empty() { <p class="empty">"There are no boxes on this load."</p> }
    for room in rooms if riders.any(rider => rider.box.room.id == room.id) {
      <div>
        <div class="row"><h2>"For {room.name}"</h2><small class="muted">{room.floor}</small></div>
        <ul class="list">
          for rider in riders.filter(it => it.box.room.id == room.id) key rider.box.id {
            <DropRow rider={rider} rooms={rooms}/>
          }
        </ul>
      </div>
    }
  </div>
}

view DropRow(rider: Rider, rooms: [ListedRoom]) {
  live box = rider.box
  live decision = calls.deciding_on(rider.drop)

  fn record(room_id: Text?) { await Server.loads.record_room(@decision.seen, room_id) }

  <li tabindex="-1">
    <a href="/box/{@box.id}" aria-label="About box {@box.number}"><Carton number={@box.number}/></a>
    <div>
      <p>{@box.owner}</p>
      if rider.left_in is some(room) {
        stage: Stage = if room.id == @box.room.id { :delivered } else { :wrong_room }
        <span class="badge stage is-{stage.name}">"Left in {room.name}"</span>
      } else if @box.is_fragile {
        <FragileMark/>
      }
    </div>
    <span class="row">
      if rider.left_in is not none {
        <button class="ghost" aria-label="Undo box {@box.number}" on.click={await record(none)}>
          "Undo"
        </button>
      } else {
        <button aria-label="Left here: box {@box.number}" on.click={await record(@box.room.id)}>
          <Icon name={icons.check}/>"Left here"
        </button>
        <menus.Menu class="ghost" popup_class="room-menu" aria-label="Elsewhere: box {@box.number}">
          view label() { "Elsewhere" }
          for room in rooms if room.id != @box.room.id {
            <menus.MenuItem on.click={await record(room.id)}>{room.name}</menus.MenuItem>
          }
        </menus.Menu>
      }
    </span>
  </li>
}
