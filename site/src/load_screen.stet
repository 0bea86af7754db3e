// One cartload, as a mover works it.
import ../../src/load_sheets
import ./layout { Shell }
import ./loads_screen { Byline }
import ./tick_list { TickList }

view LoadScreen(number: Int) at "/loads/{number}" in Shell {
  live sheet = await Server.load_sheets.get(number)
  live candidates = await Server.load_sheets.candidates()

  <title>"Load {number}"</title>
  <main class="flow narrow">
    <hgroup><h1>"Load {number}"</h1><p><Byline load={@sheet.load}/></p></hgroup>
    if @sheet.load.is_open { <TickList load={number} candidates={@candidates}/> }
  </main>
}
