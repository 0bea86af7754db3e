// The rooms of the new office.
import ../../src/account
import ../../src/rooms
import ./layout { Field, Layout }

view RoomsScreen() at "/" in Layout {
  live all_rooms = await Server.rooms.list()
  live may_add = await Server.account.is_staff()

  <header>
    <h1>"Rooms"</h1>
    <button on.click={Server.sign_out("/")}>"Sign out"</button>
  </header>
  <ul class="list">
    for room in @all_rooms { <li><h3>{room.name}</h3><small>{room.floor}</small></li> }
  </ul>
  if @may_add {
    <form
      on.submit={
        _ = await Server.rooms.add(form)
        form.reset()
      }
    >
      <Field label="Room name" name="name" required/>
      <Field label="Floor or wing" name="floor"/>
      <button class="primary">"Add room"</button>
    </form>
  }
}
