// A small office for scenes to play in, and the steps and questions that several subjects' tests
// share.
import calls { Edit, Seen }
import server/scenarios { TestClient }
import ./box_details
import ./boxes { Label, ListedBox }
import ./fetching
import ./hauls { ShownBox }
import ./load_sheets
import ./loads { Closing, Drop }
import ./logins { invited, joined, signed_in }
import ./progress
import ./records { BoxNumber, Floor, RoomName }
import ./rooms { RoomDetails }
import ./sightings { SightingAnswer }
import ./verdicts { Standing }

// Mo is a mover, and Ann and Bo are staff.
pub data Office {
  coordinator: TestClient,
  mo: TestClient,
  ann: TestClient,
  bo: TestClient,
  room_ids: Map<Text, Text>,
}

// What the screens call each person. A coordinator with a name is a second one, invited by the
// first.
pub data Cast { coordinator: Text? = none, mo: Text = "mo", ann: Text = "ann", bo: Text = "bo" }

// The rooms are added out of name order, so that a list which forgets to sort them is noticed.
pub fn Office.new(
  room_names: List<Text> = ["Studio", "Room 10", "kitchen", "Room 2", "Atrium"],
  cast: Cast = Cast {},
) -> Office {
  var office = Office {
    coordinator: match cast.coordinator {
      some(name) => invited("cora", :coordinator, shown_as: name).0
      none => signed_in("coordinator")
    },
    mo: invited("mo", :mover, shown_as: cast.mo).0,
    ann: joined("ann", shown_as: cast.ann),
    bo: joined("bo", shown_as: cast.bo),
    room_ids: Map(),
  }

  for name in room_names {
    office.add_room(name, floor: if name.starts_with("Room") { "Upstairs" } else { "Ground floor" })
  }

  office
}

pub fn Office.add_room(edit self, name: Str, floor: Str = "") {
  details = RoomDetails {
    name: RoomName.of(Text(name)) else panic("the name doesn't fit"),
    floor: Floor.of(Text(floor)) else panic("the floor doesn't fit"),
  }

  @room_ids[name] = @coordinator.send(Server.rooms.add(details))
}

pub fn Office.room_id(self, name: Str) -> Text { @room_ids.get(name) else panic("no such room") }

// Adds a box, and returns its id.
pub fn Office.pack(self, owner: TestClient, number: BoxNumber, room: Str) -> Text {
  owner.send(Server.boxes.add(Label { number, room_id: @room_id(room) }, ""))
}

pub fn Office.box(self, id: Str) -> ListedBox { @coordinator.send(Server.box_details.get(id)).box }

// ## What Mo does

pub fn Office.start_load(self) -> Int { @mo.send(Server.loads.start("")) }

pub fn Office.tick(self, box_id: Str, load: Int) {
  @mo.send(Server.loads.set_aboard(box_id, load, true))
}

pub fn Office.untick(self, box_id: Str, load: Int) {
  @mo.send(Server.loads.set_aboard(box_id, load, false))
}

pub fn Office.leave(self, box_id: Str, load: Int, room: Str) {
  @mo.send(Server.loads.record_room(Seen.of(Drop { load, box_id, room_id: none }), @room_id(room)))
}

pub fn Office.close(self, load: Int, unrecorded: List<BoxNumber> = []) {
  @mo.send(Server.loads.close(Seen.of(Closing { load, unrecorded })))
}

// Makes a whole trip, from starting a load to closing it. Each drop is a box's id and a room.
pub fn Office.deliver(self, drops: List<(Text, Text)>) {
  load = @start_load()
  for (box_id, room) in drops {
    @tick(box_id, load)
    @leave(box_id, load, room)
  }

  @close(load)
}

// ## What Mo sees

pub fn Office.numbers_on(self, load: Int) -> List<Int> {
  @mo.send(Server.load_sheets.get(load)).riders.map(rider => Int(rider.box.number))
}

// Each room on "To fetch", and its boxes' numbers.
pub fn Office.to_fetch(self) -> List<Text> {
  @mo.send(Server.fetching.list()).map(pickup => {
    "{pickup.room.name} ({pickup.boxes.map(stray => "{stray.number}").join(", ")})"
  })
}

// The boxes that "To fetch" shows now under its first room.
pub fn Office.first_room_shown(self) -> List<ShownBox> {
  strays = @mo.send(Server.fetching.list())[0].boxes
  strays.map(stray => ShownBox { id: stray.id, number: stray.number })
}

// ## What the coordinator does

pub fn Office.standing(self, id: Str) -> Seen<Standing> {
  Seen.of(@coordinator.send(Server.box_details.get(id)).standing)
}

pub fn Office.confirm(self, id: Str) {
  @coordinator.send(Server.verdicts.confirm_found(@standing(id)))
}

pub fn Office.report_missing(self, id: Str) {
  @coordinator.send(Server.verdicts.report_missing(@standing(id)))
}

pub fn Office.report_elsewhere(self, id: Str, room: Str) {
  @coordinator.send(Server.verdicts.report_elsewhere(@standing(id), @room_id(room)))
}

pub fn Office.take_back(self, id: Str) {
  @coordinator.send(Server.verdicts.take_back(@standing(id)))
}

pub fn Office.give_to(self, id: Str, room: Str) {
  box = @box(id)
  label = Label { number: box.number, room_id: box.room.id, is_fragile: box.is_fragile }
  change = Edit.of(label, Label { ..label, room_id: @room_id(room) })
  _ = @coordinator.send(Server.boxes.relabel(id, change))
}

pub fn Office.remove_room(self, name: Str) {
  room = @coordinator.send(Server.progress.of_room(@room_id(name))).room
  @coordinator.send(Server.rooms.remove(Seen.of(room)))
}

pub fn Office.is_complete(self, room: Str) -> Bool {
  @coordinator.send(Server.progress.of_room(@room_id(room))).is_complete
}

// Each step of a box's journey, and who took it.
pub fn Office.journey(self, id: Str) -> List<Text> {
  @coordinator.send(Server.box_details.get(id)).journey.map(step => "{step.what}: {step.who}")
}

// ## "Seen a box?"

pub fn Office.see_as(self, sender: TestClient, number: BoxNumber, room: Str) -> SightingAnswer {
  sender.send(Server.sightings.report(number, @room_id(room)))
}

// Bo sends the form.
pub fn Office.see(self, number: BoxNumber, room: Str) { _ = @see_as(@bo, number, room) }

// ## Starting points

// Load 1 leaves three boxes in their own rooms, and this returns their ids. Boxes 1 and 2 are
// Ann's, for the Studio, and 3 is Bo's, for the Atrium.
pub fn Office.deliver_three(self) -> List<Text> {
  ids: List<Text> = [@pack(@ann, 1, "Studio"), @pack(@ann, 2, "Studio"), @pack(@bo, 3, "Atrium")]
  @deliver([(ids[0], "Studio"), (ids[1], "Studio"), (ids[2], "Atrium")])
  ids
}

// Load 1 is recorded as leaving Ann's box 1 in the Studio, and Bo's 2 and 3 in the Atrium, where
// each belongs. On her own screen, Ann reports hers missing and then finds it in the Atrium. This
// returns the three ids.
pub fn Office.find_a_box_in_the_atrium(self) -> List<Text> {
  ids: List<Text> = [@pack(@ann, 1, "Studio"), @pack(@bo, 2, "Atrium"), @pack(@bo, 3, "Atrium")]
  @deliver([(ids[0], "Studio"), (ids[1], "Atrium"), (ids[2], "Atrium")])
  tab = @ann.open_tab("/box/{ids[0]}")
  tab.click("It's missing: box 1")
  expect @box(ids[0]).stage is :missing and @to_fetch().is_empty()
  tab.click("It's here: Atrium")
  ids
}
