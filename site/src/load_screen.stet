// One cartload. A mover first loads the cart, then drops its boxes off, and then closes it.
import calls { Seen }
import router
import widgets/dialog
import widgets/tabs
import ../../src/load_sheets { Candidate, LoadSheet }
import ../../src/loads { Closing }
import ../../src/rooms { ListedRoom }
import ./drop_list { DropList }
import ./layout { Shell }
import ./loads_screen { Byline }
import ./tick_list { TickList }

view LoadScreen(number: Int) at "/loads/{number}" in Shell {
  live sheet = await Server.load_sheets.get(number)
  live candidates = await Server.load_sheets.candidates()
  live all_rooms = await Server.rooms.list()
  live load = @sheet.load

  <title>"Load {number}"</title>
  <main class="flow narrow">
    <div class="row heading">
      <hgroup><h1>"Load {number}"</h1><p><Byline load={@load}/></p></hgroup>
      if @load.is_open {
        <CloseButton
          closing={@sheet.closing}
          is_done={0 < @load.box_count and @load.left_count == @load.box_count}
        />
      } else {
        <span class="badge">"Closed"</span>
      }
    </div>
    if @load.is_open {
      <OpenLoad sheet={@sheet} candidates={@candidates} rooms={@all_rooms}/>
    } else {
      <DropList riders={@sheet.riders} rooms={@all_rooms}/>
    }
  </main>
}

type Job = loading | dropping

view OpenLoad(sheet: LoadSheet, candidates: [Candidate], rooms: [ListedRoom]) {
  var job: Job = if sheet.riders.is_empty() { :loading } else { :dropping }

  <tabs.Tabs id="job" aria-label="Job" items={Job.all} selected={@job} on.select={@job = value}>
    view label(tab) {
      match tab {
        :loading => "Load the cart ({sheet.load.box_count})"
        :dropping => "Drop off ({sheet.load.left_count} of {sheet.load.box_count})"
      }
    }
  </tabs.Tabs>
  <tabs.Panel id="job">
    match @job {
      :loading => <TickList load={sheet.load.number} candidates={candidates}/>
      :dropping => <DropList riders={sheet.riders} rooms={rooms}/>
    }
  </tabs.Panel>
}

view CloseButton(closing: Closing, is_done: Bool) {
  fn close() {
    agreed = copy closing
    if not agreed.unrecorded.is_empty() and not await accepts_unrecorded(agreed) { return }

    // allow(unchecked-edit): they've just been asked about each box that this leaves with no room.
    await Server.loads.close(Seen.of(agreed))
    router.push("/loads")
  }

  <button class.primary={is_done} on.click={await close()}>"Close load"</button>
}

fn accepts_unrecorded(closing: Closing) -> Bool {
  numbers = closing.unrecorded.map(number => "box {number}").join(", ")
  await dialog.confirm(
    "Close load {closing.load} without every room?",
    detail: "No room is recorded for {numbers}. If you remember one later, you can still add it.",
    accept: "Close it anyway",
  )
}
