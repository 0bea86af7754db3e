// Someone's own boxes, and the form that adds one.
import icons { Icon }
import ../../src/boxes
import ../../src/records { BoxNumber, Contents }
import ../../src/rooms { ListedRoom }
import ./box_list { BoxList }
import ./box_parts { RoomOptions }
import ./layout { Field, Shell }

view MyBoxesScreen() at "/my-boxes" in Shell {
  live mine = await Server.boxes.mine()
  live all_rooms = await Server.rooms.list()
  live free_number = await Server.boxes.next_number()
  live found = @mine.count(row => row.box.stage is :found)

  <title>"My boxes"</title>
  <main class="flow">
    <div class="row heading">
      <hgroup>
        <h1>"My boxes"</h1>
        if not @mine.is_empty() { <p>"{@found} of {@mine.size} found"</p> }
      </hgroup>
      if not @mine.is_empty() {
        <a class="button ghost" href="/my-boxes/labels"><Icon name={icons.printer}/>"Labels"</a>
        <button class="narrow-only" on.click={Window.focus("new-number")}>
          <Icon name={icons.plus}/>"Add"
        </button>
      }
    </div>
    <div class="with-aside">
      if @mine.is_empty() {
        <div class="empty">
          <Icon name={icons.package_open}/>
          <p>"Write a number on each box that you pack, and add it here for the movers."</p>
        </div>
      } else {
        <BoxList rows={@mine} titled_by={:room}/>
      }
      <aside class="stack">
        if @all_rooms.is_empty() {
          <p class="alert">"You can add boxes once the coordinator has listed the new rooms."</p>
        } else {
          <NewBoxForm rooms={@all_rooms} free_number={@free_number}/>
        }
      </aside>
    </div>
  </main>
}

// The free number is only a hint. As the field's value, it could change unnoticed when someone else
// takes it, after it has been written on the box.
view NewBoxForm(rooms: [ListedRoom], free_number: BoxNumber?) {
  var last_room_id = ""

  fn add(label: boxes.Label, contents: Contents) {
    _ = await Server.boxes.add(label, contents)
    @last_room_id = label.room_id
  }

  // allow(unchecked-edit): this only adds a box, and the last one's room is a suggestion.
  <form
    class="card"
    on.submit={
      await add(form)
      form.reset()
      Window.focus("new-number")
    }
  >
    <h2>"Add a box"</h2>
    <Field
      label="Number on the box"
      id="new-number"
      name="number"
      inputmode="numeric"
      placeholder={free_number.map(number => "{number} is free")}
      autocomplete="off"
      required
    />
    <div>
      <label>
        "Room it belongs in"
        <select name="room_id" value={@last_room_id} required><RoomOptions rooms={rooms}/></select>
      </label>
    </div>
    <Field label="What's in it" name="contents" placeholder="Only you can see this"/>
    <label><input type="checkbox" name="is_fragile"/>"It's fragile"</label>
    <button class="primary">"Add box"</button>
  </form>
}
