// Every box in the move, for the crew to search, sort and filter.
import fields
import format { Levels, Writer }
import extra/data_table { DataTable, FilterOption, Query }
import ../../share/room_names { as_it_reads }
import ../../src/boxes { ListedBox }
import ../../src/stages { Stage }
import ./box_parts { Carton, StageBadge }
import ./layout { Shell }

data Line {
  id: Text,
  number: Int,
  owner: Text,
  room: RoomChoice,
  stage: Stage,
  left_in: RoomChoice?,
  found_in: Text?,
  load: Int?,
  as_read: Names,
}

// The names in a line, as they read. They're only for the search.
data Names { owner: Text, room: Text, left_in: Text?, found_in: Text? }

Line is fields.Fields
Names is fields.Fields

// A table sorts text in the browser's order, and a choice by its place. So a room is given to it as
// a choice, whose place is in name order.
data RoomChoice { name: Text, place: Int }

RoomChoice is fields.Fields {
  fn put_to(self, edit out: fields.Out, _: Levels) {
    out.put_case(format.Name { text: @name, place: @place })
  }

  // The table only calls this to learn that the field exists.
  fn get_from<I: format.Reader of fields.In>(edit input: I, _: Levels) -> RoomChoice? {
    RoomChoice { name: try input.text(), place: 0 }
  }
}

fn in_name_order(names: [Text]) -> List<Text> {
  Set.of(names).into_list().sorted_by(room_names.order_key)
}

fn lines_of(boxes: [ListedBox]) -> List<Line> {
  names = boxes.map(box => Text(box.room.name)) + boxes.filter_map(box => copy box.left_in)
  var choices = Map<Text, RoomChoice>()
  for place, name in in_name_order(names) { choices[name] = RoomChoice { name, place } }
  boxes.map(box => Line(box, choices))
}

fn Line.new(box: ListedBox, choices: Map<Text, RoomChoice>) -> Line {
  ListedBox { id, number, owner, room, stage, left_in, found_in, load, .. } = box
  Line {
    id,
    number,
    owner,
    room: choices[room.name],
    stage,
    left_in: left_in.map(name => copy choices[name]),
    found_in,
    load,
    as_read: Names {
      owner: as_it_reads(owner),
      room: as_it_reads(room.name),
      left_in: left_in.map(as_it_reads),
      found_in: found_in.map(as_it_reads),
    },
  }
}

// The search, filters and order are in the address, so they're still there after Back.
view AllBoxesScreen(
  edit search: Text = "",
  edit filter: Text = "",
  edit sort: Text = "",
  edit page: Int = 1,
  edit page_size: Int = 25,
) at "/boxes" in Shell {
  live all_boxes = await Server.boxes.list()
  live stages = Stage.all.map(stage => FilterOption { value: stage.name, label: stage.label })
  live homes = in_name_order(@all_boxes.map(box => Text(box.room.name)))
    .map(name => FilterOption { value: name, label: name })
  live columns = [
    data_table.column("number", "Box", width: 100),
    data_table.column("owner", "Owner", filter: true, cell_class: "wrap", also_shows: [
      "as_read.owner",
    ]),
    data_table.column("room", "Belongs in", options: @homes, cell_class: "wrap", also_shows: [
      "as_read.room",
    ]),
    data_table.column("stage", "Stage", options: @stages, cell_class: "card-top", also_shows: [
      "as_read.found_in",
    ]),
    data_table.column("left_in", "Left in", cell_class: "wrap", also_shows: ["as_read.left_in"]),
    data_table.column("load", "Load"),
  ]
  live lines = lines_of(@all_boxes)

  // The table splits a search into words by itself, and has to keep a space that's just been typed.
  live query = Query {
    search: room_names.visible_part(@search),
    filter: @filter,
    sort: @sort,
    page: @page,
    page_size: @page_size,
  }

  live table = data_table.table(
    @lines,
    line => line.id,
    @columns,
    @query,
    default_sort: "number",
    on.query: (@search, @filter, @sort, @page, @page_size) = value.parts(),
  )

  <title>"All boxes"</title>
  <main class="flow">
    <h1>"All boxes"</h1>
    <DataTable table={@table} label="All boxes" empty="Nobody has added a box yet.">
      view cell(line, field) {
        match field {
          "number" => <a class="row-link" href="/box/{line.id}"><Carton number={line.number}/></a>
          "room" => "{line.room.name}"
          "left_in" => if line.left_in is some(room) { "{room.name}" }
          "stage" => {
            <StageBadge stage={line.stage}/>
            if line.found_in is some(room) { <small class="found-in">"Found in {room}"</small> }
          }
          else => "{@table.cell_text(line, field)}"
        }
      }
    </DataTable>
  </main>
}
