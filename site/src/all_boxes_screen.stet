// Every box in the move, for the crew to search, sort and filter.
import fields
import extra/data_table { DataTable, FilterOption, Query }
import ../../share/room_names { as_it_reads }
import ../../src/boxes { ListedBox }
import ../../src/stages { Stage }
import ./box_parts { Carton, StageBadge }
import ./layout { Shell }

data Line {
  id: Text,
  number: Int,
  owner: Text,
  room: Text,
  stage: Stage,
  left_in: Text?,
  found_in: Text?,
  load: Int?,
  as_read: Names,
}

// The names in a line, as they read. They're only for the search.
data Names { owner: Text, room: Text, left_in: Text?, found_in: Text? }

Line is fields.Fields
Names is fields.Fields

fn Line.new(box: ListedBox) -> Line {
  ListedBox { id, number, owner, room, stage, left_in, found_in, load, .. } = box
  as_read = Names {
    owner: as_it_reads(owner),
    room: as_it_reads(room.name),
    left_in: left_in.map(as_it_reads),
    found_in: found_in.map(as_it_reads),
  }

  Line { id, number, owner, room: room.name, stage, left_in, found_in, load, as_read }
}

// The search, filters and order are in the address, so they're still there after Back.
view AllBoxesScreen(
  edit search: Text = "",
  edit filter: Text = "",
  edit sort: Text = "",
  edit page: Int = 1,
  edit page_size: Int = 25,
) at "/boxes" in Shell {
  live all_boxes = await Server.boxes.list()
  live stages = Stage.all.map(stage => FilterOption { value: stage.name, label: stage.label })
  live columns = [
    data_table.column("number", "Box", width: 100),
    data_table.column("owner", "Owner", filter: true, cell_class: "wrap", also_shows: ["as_read.owner"]),
    data_table.column("room", "Belongs in", filter: true, cell_class: "wrap", also_shows: ["as_read.room"]),
    data_table.column("stage", "Stage", options: @stages, cell_class: "card-top", also_shows: [
      "as_read.found_in",
    ]),
    data_table.column("left_in", "Left in", cell_class: "wrap", also_shows: ["as_read.left_in"]),
    data_table.column("load", "Load"),
  ]
  live lines = @all_boxes.map(box => Line(box))

  // The table splits a search into words by itself, and has to keep a space that's just been typed.
  live query = Query {
    search: room_names.visible_part(@search),
    filter: @filter,
    sort: @sort,
    page: @page,
    page_size: @page_size,
  }

  live table = data_table.table(
    @lines,
    line => line.id,
    @columns,
    @query,
    default_sort: "number",
    on.query: (@search, @filter, @sort, @page, @page_size) = value.parts(),
  )

  <title>"All boxes"</title>
  <main class="flow">
    <h1>"All boxes"</h1>
    <DataTable table={@table} label="All boxes" empty="Nobody has added a box yet.">
      view cell(line, field) {
        match field {
          "number" => <a class="row-link" href="/box/{line.id}"><Carton number={line.number}/></a>
          "stage" => {
            <StageBadge stage={line.stage}/>
            if line.found_in is some(room) { <small class="found-in">"Found in {room}"</small> }
          }
          else => "{@table.cell_text(line, field)}"
        }
      }
    </DataTable>
  </main>
}
