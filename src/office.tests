// A small office for scenes to play in.
import calls { Edit, Seen }
import server/scenarios { TestClient }
import ./boxes { Label, ListedBox }
import ./loads { Closing, Drop }
import ./logins { invited, joined, signed_in }
import ./records { BoxNumber, Floor, RoomName }
import ./rooms { RoomDetails }
import ./verdicts { Standing }
import ./box_details
import ./progress
import ./sightings

// Mo is a mover, and Ann and Bo are staff.
pub data Office {
  coordinator: TestClient,
  mo: TestClient,
  ann: TestClient,
  bo: TestClient,
  room_ids: Map<Text, Text>,
}

// What the screens call each person. A coordinator with a name is a second one, invited by the
// first.
pub data Cast { coordinator: Text? = none, mo: Text = "mo", ann: Text = "ann", bo: Text = "bo" }

// The rooms are added out of name order, so that a list which forgets to sort them is noticed.
pub fn Office.new(
  room_names: List<Text> = ["Studio", "Room 10", "kitchen", "Room 2", "Atrium"],
  cast: Cast = Cast {},
) -> Office {
  var office = Office {
    coordinator: match cast.coordinator {
      some(name) => invited("cora", :coordinator, shown_as: name).0
      none => signed_in("coordinator")
    },
    mo: invited("mo", :mover, shown_as: cast.mo).0,
    ann: joined("ann", shown_as: cast.ann),
    bo: joined("bo", shown_as: cast.bo),
    room_ids: Map(),
  }

  for name in room_names {
    office.add_room(name, floor: if name.starts_with("Room") { "Upstairs" } else { "Ground floor" })
  }

  office
}

pub fn Office.add_room(edit self, name: Str, floor: Str = "") {
  details = RoomDetails {
    name: RoomName.of(Text(name)) else panic("the name doesn't fit"),
    floor: Floor.of(Text(floor)) else panic("the floor doesn't fit"),
  }

  @room_ids[name] = @coordinator.send(Server.rooms.add(details))
}

pub fn Office.room_id(self, name: Str) -> Text { @room_ids.get(name) else panic("no such room") }

// Adds a box, and returns its id.
pub fn Office.pack(self, owner: TestClient, number: BoxNumber, room: Str) -> Text {
  owner.send(Server.boxes.add(Label { number, room_id: @room_id(room) }, ""))
}

pub fn Office.box(self, id: Str) -> ListedBox { @coordinator.send(Server.box_details.get(id)).box }

// ## What Mo does

pub fn Office.start_load(self) -> Int { @mo.send(Server.loads.start("")) }

pub fn Office.tick(self, box_id: Str, load: Int) {
  @mo.send(Server.loads.set_aboard(box_id, load, true))
}

pub fn Office.untick(self, box_id: Str, load: Int) {
  @mo.send(Server.loads.set_aboard(box_id, load, false))
}

pub fn Office.leave(self, box_id: Str, load: Int, room: Str) {
  @mo.send(Server.loads.record_room(Seen.of(Drop { load, box_id, room_id: none }), @room_id(room)))
}

pub fn Office.close(self, load: Int, unrecorded: List<BoxNumber> = []) {
  @mo.send(Server.loads.close(Seen.of(Closing { load, unrecorded })))
}

// Makes a whole trip, from starting a load to closing it. Each drop is a box's id and a room.
pub fn Office.deliver(self, drops: List<(Text, Text)>) {
  load = @start_load()
  for (box_id, room) in drops {
    @tick(box_id, load)
    @leave(box_id, load, room)
  }

  @close(load)
}

// ## What the coordinator does

pub fn Office.standing(self, id: Str) -> Seen<Standing> {
  Seen.of(@coordinator.send(Server.box_details.get(id)).standing)
}

pub fn Office.confirm(self, id: Str) {
  @coordinator.send(Server.verdicts.confirm_found(@standing(id)))
}

pub fn Office.report_missing(self, id: Str) {
  @coordinator.send(Server.verdicts.report_missing(@standing(id)))
}

pub fn Office.report_elsewhere(self, id: Str, room: Str) {
  @coordinator.send(Server.verdicts.report_elsewhere(@standing(id), @room_id(room)))
}

pub fn Office.take_back(self, id: Str) {
  @coordinator.send(Server.verdicts.take_back(@standing(id)))
}

pub fn Office.give_to(self, id: Str, room: Str) {
  box = @box(id)
  label = Label { number: box.number, room_id: box.room.id, is_fragile: box.is_fragile }
  change = Edit.of(label, Label { ..label, room_id: @room_id(room) })
  _ = @coordinator.send(Server.boxes.relabel(id, change))
}

pub fn Office.remove_room(self, name: Str) {
  room = @coordinator.send(Server.progress.of_room(@room_id(name))).room
  @coordinator.send(Server.rooms.remove(Seen.of(room)))
}

pub fn Office.is_complete(self, room: Str) -> Bool {
  @coordinator.send(Server.progress.of_room(@room_id(room))).is_complete
}

// Each step of a box's journey, and who took it.
pub fn Office.journey(self, id: Str) -> List<Text> {
  @coordinator.send(Server.box_details.get(id)).journey.map(step => "{step.what}: {step.who}")
}

// ## What Bo does

pub fn Office.see(self, number: BoxNumber, room: Str) {
  _ = @bo.send(Server.sightings.report(number, @room_id(room)))
}
