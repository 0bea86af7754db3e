// The rooms of the new office.
import ../../src/account
import ../../src/rooms
import ./layout { Field, Shell }

view RoomsScreen() at "/rooms" in Shell {
  live all_rooms = await Server.rooms.list()
  live me = await Server.account.me()

  <header>
    <h1>"Rooms"</h1>
  </header>
  <ul class="list">
    for room in @all_rooms { <li><h3>{room.name}</h3><small>{room.floor}</small></li> }
  </ul>
  if @me.is_coordinator {
    <form
      on.submit={
        _ = await Server.rooms.add(form)
        form.reset()
      }
    >
      <Field label="Room name" name="name" required/>
      <Field label="Floor or wing" name="floor"/>
      <button class="primary">"Add room"</button>
    </form>
  }
}
