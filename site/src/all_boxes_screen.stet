// Every box in the move, for the crew to search, sort and filter.
import extra/data_table { DataTable, FilterOption, Query }
import ../../share/names_as_read
import ../../src/boxes
import ../../src/stages { Stage }
import ./box_lines { in_name_order, lines_of }
import ./box_parts { Carton, StageBadge }
import ./layout { Shell }

// The search, filters and order are in the address, so they're still there after Back.
view AllBoxesScreen(
  edit search: Text = "",
  edit filter: Text = "",
  edit sort: Text = "",
  edit page: Int = 1,
  edit page_size: Int = 25,
) at "/boxes" in Shell {
  live all_boxes = await Server.boxes.list()
  live stages = Stage.all.map(stage => FilterOption { value: stage.name, label: stage.label })
  live homes = in_name_order(@all_boxes.map(box => Text(box.room.name)))
    .map(name => FilterOption { value: name, label: name })
  live columns = [
    data_table.column("number", "Box", width: 100, also_shows: ["search_text"]),
    data_table.column("owner", "Owner", filter: true, cell_class: "wrap"),
    data_table.column("room", "Belongs in", options: @homes, cell_class: "wrap"),
    data_table.column("stage", "Stage", options: @stages, cell_class: "card-top"),
    data_table.column("left_in", "Left in", cell_class: "wrap"),
    data_table.column("load", "Load"),
  ]
  live lines = lines_of(@all_boxes)

  // The table splits a search into words by itself, and has to keep a space that's just been typed.
  live query = Query {
    search: names_as_read.visible_part(@search),
    filter: @filter,
    sort: @sort,
    page: @page,
    page_size: @page_size,
  }

  live table = data_table.table(
    @lines,
    line => line.id,
    @columns,
    @query,
    default_sort: "number",
    on.query: (@search, @filter, @sort, @page, @page_size) = value.parts(),
  )

  <title>"All boxes"</title>
  <main class="flow">
    <h1>"All boxes"</h1>
    <DataTable table={@table} label="All boxes" empty="Nobody has added a box yet.">
      view cell(line, field) {
        match field {
          "number" => <a class="row-link" href="/box/{line.id}"><Carton number={line.number}/></a>
          "room" => "{line.room.name}"
          "left_in" => if line.left_in is some(room) { "{room.name}" }
          "stage" => {
            <StageBadge stage={line.stage}/>
            if line.found_in is some(room) { <small class="found-in">"Found in {room}"</small> }
          }
          else => "{@table.cell_text(line, field)}"
        }
      }
    </DataTable>
  </main>
}
