// One box, for its owner or the crew.
import calls
import icons { Icon }
import router
import widgets/dialog
import ../../src/box_details
import ../../src/boxes { ListedBox }
import ../../src/rooms
import ./box_forms { ContentsEditor, LabelEditor }
import ./box_parts { Carton, FragileMark, StageBadge, whereabouts }
import ./layout { Shell }

view BoxScreen(id: Text) at "/box/{id}" in Shell {
  live details = await Server.box_details.get(id)
  live all_rooms = await Server.rooms.list()
  live box = @details.box
  var is_editing = false

  <title>"Box {@box.number}"</title>
  <main class="flow">
    <header class="box-heading">
      <Carton number={@box.number}/>
      <hgroup>
        <h1>"For {@box.room.name}"</h1>
        <p>
          "{@box.owner}'s box"
          if not @box.room.floor.is_empty() { " · {@box.room.floor}" }
          if @box.is_fragile { <FragileMark/> }
        </p>
      </hgroup>
      if @details.may_edit {
        <button class="ghost" on.click={@is_editing = true}>
          <Icon name={icons.pencil}/>"Edit"
        </button>
      }
      if @details.may_remove { <RemoveButton box={@box}/> }
    </header>
    <div class="card row standing">
      <StageBadge stage={@box.stage}/>
      <p>{whereabouts(@box)}</p>
    </div>
    if @details.contents is some(contents) { <ContentsEditor box_id={id} contents={contents}/> }
    if @is_editing {
      <LabelEditor box={@box} rooms={@all_rooms} on.close={@is_editing = false}/>
    }
  </main>
}

view RemoveButton(box: ListedBox) {
  live decision = calls.deciding_on(box)

  fn remove() {
    if not await dialog.confirm(
      "Remove box {box.number}?",
      accept: "Remove it",
      is_destructive: true,
    ) {
      return
    }

    await Server.boxes.remove(@decision.seen)
    router.replace("/")
  }

  <button class="ghost" on.click={await remove()}><Icon name={icons.trash_2}/>"Remove"</button>
}
