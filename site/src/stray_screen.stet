// Where someone says that they've come across a box that isn't theirs.
import ../../src/records { BoxNumber }
import ../../src/rooms
import ../../src/sightings
import ./box_parts { RoomOptions }
import ./layout { Field, Shell }

view StrayScreen() at "/stray" in Shell {
  live all_rooms = await Server.rooms.list()
  var reported: Int? = none

  fn report(number: BoxNumber, room_id: Text) {
    @reported = none
    _ = await Server.sightings.report(number, room_id)
    @reported = number
  }

  <title>"Seen a stray box?"</title>
  <main class="flow narrow">
    <hgroup>
      <h1>"Seen a stray box?"</h1>
      <p>"If someone else's box has turned up where it doesn't belong, save them the search."</p>
    </hgroup>
    <form
      class="card"
      on.submit={
        await report(form)
        form.reset()
      }
    >
      <Field
        label="Number on the box"
        name="number"
        inputmode="numeric"
        autocomplete="off"
        required
      />
      <div>
        <label>
          "Room it's in" <select name="room_id" required><RoomOptions rooms={@all_rooms}/></select>
        </label>
      </div>
      <button class="primary">"Tell its owner"</button>
    </form>
    <div role="status">
      if @reported is some(number) {
        <p class="alert success">"Thank you. The owner of box {number} can now see where it is."</p>
      }
    </div>
  </main>
}
