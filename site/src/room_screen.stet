// One room, where the coordinator can confirm its boxes.
import calls
import icons { Icon }
import router
import widgets/dialog
import ../../src/progress
import ../../src/rooms { ListedRoom }
import ./box_list { BoxList }
import ./layout { Shell }
import ./room_forms { RoomEditor }
import ./rooms_screen { FoundCount }

view RoomScreen(id: Text) at "/rooms/{id}" in Shell {
  live shown = await Server.progress.of_room(id)
  var is_editing = false

  <title>{@shown.room.name}</title>
  <main class="flow">
    <div class="row heading">
      <hgroup>
        <h1>{@shown.room.name}</h1>
        <p>
          "{@shown.room.floor} " if not @shown.boxes.is_empty() { <FoundCount shown={@shown}/> }
        </p>
      </hgroup>
      <button class="ghost" on.click={@is_editing = true}><Icon name={icons.pencil}/>"Edit"</button>
      if @shown.boxes.is_empty() { <RemoveButton room={@shown.room}/> }
    </div>
    if @shown.boxes.is_empty() {
      <p class="empty">"Nobody has packed a box for this room."</p>
    }
    <BoxList rows={@shown.boxes} titled_by={:owner}/>
    if @is_editing {
      <RoomEditor room={@shown.room} on.close={@is_editing = false}/>
    }
  </main>
}

view RemoveButton(room: ListedRoom) {
  live decision = calls.deciding_on(room)

  fn remove() {
    question = "Remove {room.name}?"
    if await dialog.confirm(question, accept: "Remove it", is_destructive: true) {
      await Server.rooms.remove(@decision.seen)
      router.replace("/rooms")
    }
  }

  <button class="ghost" on.click={await remove()}><Icon name={icons.trash_2}/>"Remove"</button>
}
