// The forms that edit a box.
import editing { Draft }
import widgets/dialog
import widgets/toasts
import ../../src/boxes { Label, ListedBox }
import ../../src/records { Contents }
import ../../src/rooms { ListedRoom }
import ./box_parts { RoomOptions }
import ./layout { Field }

pub view LabelEditor(box: ListedBox, rooms: [ListedRoom], on.close) {
  var draft =
    Draft.of(Label { number: box.number, room_id: box.room.id, is_fragile: box.is_fragile })

  <dialog.Dialog aria-label="Edit this box" on.close={on.close()}>
    <form
      edits={edit @draft}
      key={box.id}
      on.submit={
        await Server.boxes.relabel(box.id, form)
        on.close()
      }
    >
      <h2>"Edit box {box.number}"</h2>
      <Field label="Number on the box" inputmode="numeric" value={edit @draft.number} required/>
      <div>
        <label>
          "Room it belongs in"
          <select value={edit @draft.room_id} required><RoomOptions rooms={rooms}/></select>
        </label>
      </div>
      <label><input type="checkbox" checked={edit @draft.is_fragile}/>"It's fragile"</label>
      <footer>
        <button type="button" on.click={on.close()}>"Cancel"</button>
        <button class="primary">"Save"</button>
      </footer>
    </form>
  </dialog.Dialog>
}

pub view ContentsEditor(box_id: Text, contents: Contents) {
  var draft = Draft.of(contents)

  <form
    edits={edit @draft}
    key={box_id}
    on.submit={
      await Server.boxes.set_contents(box_id, form)
      toasts.show("Your note is saved.", kind: :success)
    }
  >
    <h2>"What's in it"</h2>
    <div><textarea aria-label="Your note" value={edit @draft}></textarea></div>
    <div class="row">
      <small class="muted">"Only you can see this."</small>
      <button class="end">"Save note"</button>
    </div>
  </form>
}
