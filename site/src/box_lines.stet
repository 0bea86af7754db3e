// The lines of the table on "All boxes". A data table searches text as it's spelled, and sorts it
// in the browser's order. These make it search by how names read, and sort rooms in name order.
import fields
import format { Levels, Writer }
import ../../share/names_as_read { as_it_reads }
import ../../src/boxes { ListedBox }
import ../../src/stages { Stage }

// The fields' names are in the screen's address, as its sort and its filters.
pub data Line {
  id: Text,
  number: Int,
  owner: Text,
  room: SortedRoom,
  stage: Stage,
  left_in: SortedRoom?,
  found_in: Text?,
  load: Int?,
  search_text: Text,  // all of its names as they read, which is never drawn
}

pub Line is fields.Fields

pub fn lines_of(boxes: [ListedBox]) -> List<Line> {
  names = boxes.map(box => Text(box.room.name)) + boxes.filter_map(box => copy box.left_in)
  var rooms = Map<Text, SortedRoom>()
  for place, name in in_name_order(names) { rooms[name] = SortedRoom { name, place } }
  boxes.map(box => Line(box, rooms))
}

fn Line.new(box: ListedBox, rooms: Map<Text, SortedRoom>) -> Line {
  ListedBox { id, number, owner, room, stage, left_in, found_in, load, .. } = box
  Line {
    id,
    number,
    owner,
    room: rooms[room.name],
    stage,
    left_in: left_in.map(name => copy rooms[name]),
    found_in,
    load,
    search_text: as_it_reads("{owner} {room.name} {left_in else ""} {found_in else ""}"),
  }
}

// Each name comes once.
pub fn in_name_order(names: [Text]) -> List<Text> {
  Set.of(names).into_list().sorted_by(names_as_read.order_key)
}

// A room, and its place in name order.
pub data SortedRoom { name: Text, place: Int }

// A table sorts a variant's cases by their places, so a room is passed off as one.
pub SortedRoom is fields.Fields {
  fn put_to(self, edit out: fields.Out, _: Levels) {
    out.put_case(format.Name { text: @name, place: @place })
  }

  // The table only calls this to learn that the field exists.
  fn get_from<I: format.Reader of fields.In>(edit input: I, _: Levels) -> SortedRoom? {
    SortedRoom { name: try input.text(), place: 0 }
  }
}
