// One box, for its owner or the crew.
import calls
import icons { Icon }
import router
import widgets/dialog
import widgets/relative_time { RelativeTime }
import ../../src/box_details { BoxDetails }
import ../../src/boxes { ListedBox }
import ../../src/journeys { Step }
import ../../src/rooms { ListedRoom }
import ./box_forms { ContentsEditor, LabelEditor }
import ./box_parts { Carton, FragileMark, Sighting, StageBadge, whereabouts }
import ./layout { Shell }
import ./search_panel { SearchPanel }
import ./verdict_buttons { VerdictButtons }

view BoxScreen(id: Text) at "/box/{id}" in Shell {
  live details = await Server.box_details.get(id)
  live all_rooms = await Server.rooms.list()

  <title>"Box {@details.box.number}"</title>
  <main class="flow">
    <Heading details={@details} rooms={@all_rooms}/>
    <div class="with-aside">
      <div class="stack roomy">
        <div class="card row standing">
          <StageBadge stage={@details.box.stage}/>
          <Sighting box={@details.box}/>
          <p>{whereabouts(@details.box)}</p>
          if @details.may_confirm {
            <VerdictButtons standing={@details.standing} rooms={@all_rooms}/>
          }
        </div>
        if @details.standing.is_missing {
          <SearchPanel details={@details}/>
        }
        if @details.contents is some(contents) { <ContentsEditor box_id={id} contents={contents}/> }
      </div>
      <Journey steps={@details.journey}/>
    </div>
  </main>
}

view Heading(details: BoxDetails, rooms: [ListedRoom]) {
  live box = details.box
  var is_editing = false

  <div class="row heading">
    <Carton number={@box.number}/>
    <hgroup>
      <h1>"For {@box.room.name}"</h1>
      <p>
        "{@box.owner}'s box"
        if not @box.room.floor.is_empty() { " · {@box.room.floor}" }
        if @box.is_fragile { <FragileMark/> }
      </p>
    </hgroup>
    if details.may_edit {
      <button class="ghost" on.click={@is_editing = true}><Icon name={icons.pencil}/>"Edit"</button>
    }
    if details.may_remove { <RemoveButton box={@box}/> }
  </div>
  if @is_editing {
    <LabelEditor box={@box} rooms={rooms} on.close={@is_editing = false}/>
  }
}

view Journey(steps: [Step]) {
  <aside class="stack">
    <h2>"Its journey"</h2>
    <ol class="journey">
      for i, step in steps key i {
        <li>
          <strong>{step.what}</strong>
          <small class="muted">
            <span class="who">{step.who}</span>" · "<RelativeTime at={step.at} is_past={true}/>
          </small>
        </li>
      }
    </ol>
  </aside>
}

view RemoveButton(box: ListedBox) {
  live decision = calls.deciding_on(box)

  fn remove() {
    question = "Remove box {box.number}?"
    if await dialog.confirm(question, accept: "Remove it", is_destructive: true) {
      await Server.boxes.remove(@decision.seen)
      router.replace("/")
    }
  }

  <button class="ghost" on.click={await remove()}><Icon name={icons.trash_2}/>"Remove"</button>
}
