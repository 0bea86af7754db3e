// The forms that add a room and edit one.
import editing { Draft }
import widgets/dialog
import ../../src/rooms { ListedRoom, RoomDetails }
import ./layout { Field }

// This stays open and keeps the floor, since rooms are usually added a floor at a time.
pub view NewRoomDialog(on.close) {
  var added: RoomDetails? = none

  fn add(details: RoomDetails) {
    _ = await Server.rooms.add(details)
    @added = details
  }

  <dialog.Dialog aria-label="New rooms" on.close={on.close()}>
    // allow(unchecked-edit): this only adds a room, and the last one's floor is a suggestion.
    <form
      on.submit={
        await add(form)
        form.reset()
        Window.focus("room-name")
      }
    >
      <h2>"New rooms"</h2>
      <Field label="Room name" id="room-name" name="name" autocomplete="off" required/>
      <Field
        label="Floor or wing"
        name="floor"
        value={@added?.floor else ""}
        placeholder="Optional"
      />
      <p role="status">
        if @added is some(room) { "Added {room.name}." }
      </p>
      <footer>
        <button type="button" on.click={on.close()}>"Done"</button>
        <button class="primary">"Add room"</button>
      </footer>
    </form>
  </dialog.Dialog>
}

pub view RoomEditor(room: ListedRoom, on.close) {
  var draft = Draft.of(RoomDetails { name: room.name, floor: room.floor })

  <dialog.Dialog aria-label="Edit this room" on.close={on.close()}>
    <form
      edits={edit @draft}
      key={room.id}
      on.submit={
        await Server.rooms.update(room.id, form)
        on.close()
      }
    >
      <h2>"Edit {room.name}"</h2>
      <Field label="Room name" value={edit @draft.name} required/>
      <Field label="Floor or wing" value={edit @draft.floor}/>
      <footer>
        <button type="button" on.click={on.close()}>"Cancel"</button>
        <button class="primary">"Save"</button>
      </footer>
    </form>
  </dialog.Dialog>
}
