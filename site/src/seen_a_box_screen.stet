// Where someone stands in a room and sends the number of each box that they see there.
import ../../src/records { BoxNumber }
import ../../src/rooms
import ../../src/sightings { SightingAnswer }
import ./box_parts { RoomOptions }
import ./layout { Shell }

data Sent { number: BoxNumber, room: Text, answer: SightingAnswer }

// Its address is from when it was called "Seen a stray?", and stays so that old links work.
view SeenABoxScreen() at "/stray" in Shell {
  live all_rooms = await Server.rooms.list()
  var last_room_id = ""
  var last_sent: Sent? = none

  fn report(number: BoxNumber, room_id: Text) {
    room = Text(@all_rooms.first_where(it => it.id == room_id)?.name else "that room")
    answer = await Server.sightings.report(number, room_id)
    @last_room_id = room_id
    @last_sent = Sent { number, room, answer }
  }

  <title>"Seen a box?"</title>
  <main class="flow narrow">
    <hgroup>
      <h1>"Seen a box?"</h1>
      <p>
        "Check a whole room, or report one stray. A box in its own room is confirmed found, if it's yours or you're the coordinator."
      </p>
    </hgroup>
    // allow(unchecked-edit): the last box's room is only a suggestion for the next.
    <form
      class="card"
      on.submit={
        @last_sent = none
        await report(form)
        form.reset()
        Window.focus("seen-number")
      }
    >
      <div>
        <label>
          "Room it's in"
          <select name="room_id" value={@last_room_id} required>
            <RoomOptions rooms={@all_rooms}/>
          </select>
        </label>
      </div>
      <div class="seen-number">
        <label for="seen-number">"Number on the box"</label>
        <input
          id="seen-number"
          name="number"
          inputmode="numeric"
          enterkeyhint="send"
          autocomplete="off"
          required
        />
        // Taking the focus would close a phone's keyboard between numbers.
        <button class="primary" on.mousedown={event.prevent_default()}>"Send"</button>
      </div>
    </form>
    <div role="status">
      if @last_sent is some(sent) {
        <p
          class="alert"
          class.success={sent.answer is :confirmed}
          class.warning={sent.answer is :seen_astray}
        >
          {what_happened(sent)}
        </p>
      }
    </div>
  </main>
}

fn what_happened(sent: Sent) -> Text {
  Sent { number, room, answer } = sent
  match answer {
    :confirmed => "Box {number} is confirmed found in {room}."
    :already_confirmed => "Box {number} was already confirmed found, so nothing has changed."
    :sighting_ended =>
      "Box {number} was already confirmed found. Its earlier sighting has now ended."
    :seen_astray => "Box {number} is marked as seen in {room}, but belongs in another room."
    :seen_in_own_room => "Box {number} is marked as seen in {room}, where it belongs. Only its owner or the coordinator can confirm it found."
    :undisclosed => "Thank you. The owner of box {number} can see that it's in {room}. Only they or the coordinator can confirm it found."
  }
}
