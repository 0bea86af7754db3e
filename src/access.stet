// Who may see and do what. Queries and mutations get their rows from these functions, and don't
// test the user themselves.
import calls
import server/backend { Staff, User }
import server/private_rows
import ./ranking { Traveler }
import ./records { Box, Contents, Load, max_boxes_each }
import ./roles { Role }
import ./rooms
import ./state { State }

// The crew are the movers and the coordinator.
pub fn is_crew(user: User) -> Bool { user.role >= Role.mover.rank }
pub fn is_coordinator(user: User) -> Bool { user.role >= Role.coordinator.rank }

pub fn check_is_crew(user: User) {
  if not is_crew(user) {
    fail calls.forbidden("That's only for movers and the coordinator.")
  }
}

// ## Boxes

// Whether the user may edit or remove this box, and say that it's found, missing or elsewhere.
pub fn is_in_charge(user: User, box: Box) -> Bool {
  box.owner_id == user.id or is_coordinator(user)
}

pub fn may_see(user: User, box: Box) -> Bool { box.owner_id == user.id or is_crew(user) }

// Staff get the same answer for someone else's box as for one that doesn't exist.
pub const no_such_box = "That box has been removed, or it isn't yours."

pub fn box_to_see(db: State, user: User, id: Str) -> Box {
  claim succeeds
    == (db.boxes.row(id) is some(saved)
      and (saved.owner_id == user.id or user.role >= Role.mover.rank))

  if db.boxes.get(id) is some(box) and may_see(user, box) { return box }
  fail calls.not_found(no_such_box)
}

pub fn box_to_change(db: State, user: User, id: Str) -> Box {
  // The store's rules would hold even if everyone were refused, so this also says who isn't.
  claim succeeds
    == (db.boxes.row(id) is some(saved)
      and (saved.owner_id == user.id or user.role >= Role.coordinator.rank))

  box = box_to_see(db, user, id)
  if not is_in_charge(user, box) {
    fail calls.forbidden("Only the box's owner or the coordinator can do that.")
  }

  box
}

pub fn check_may_add_box(db: State, user: User) {
  if is_coordinator(user) or db.boxes.count_by(it => it.owner, user.id) < max_boxes_each { return }
  limit = max_boxes_each.with_commas()
  fail calls.invalid("You can't have more than {limit} boxes. Ask the coordinator to add the rest.")
}

pub fn all_boxes(db: State, user: User) -> List<(Text, Box)> {
  check_is_crew(user)
  db.boxes.all().to_list()
}

pub fn boxes_for_room(db: State, _coordinator: Staff, room_id: Str) -> List<(Text, Box)> {
  db.boxes.all_with_key(it => it.room, room_id).to_list()
}

pub fn own_boxes(db: State, user: User) -> List<(Text, Box)> {
  claim every (id, _) in result { db.boxes.row(id)?.owner_id == user.id }
  claim every id: Text {
    if db.boxes.row(id)?.owner_id == user.id {
      any row in result { row.0 == id }
    }
  }

  db.boxes.all_with_key(it => it.owner, user.id).to_list()
}

// What's in a box. It's none for anyone but the note's owner, including the coordinator.
pub fn contents(db: State, user: User, box_id: Str) -> Contents? {
  claim if result is not none { db.contents.row(box_id)?.owner == user.id }

  note = try db.contents.get(box_id)
  note.read(private_rows.read_as(user.id))
}

// ## Loads

pub fn load(db: State, user: User, number: Int) -> Load {
  check_is_crew(user)
  db.loads.get(number) else fail calls.not_found("There's no load {number}.")
}

pub fn all_loads(db: State, user: User) -> List<(Int, Load)> {
  check_is_crew(user)
  db.loads.all().to_list()
}

pub fn boxes_on(db: State, user: User, load_number: Int) -> List<(Text, Box)> {
  check_is_crew(user)
  db.boxes_on(load_number)
}

// All that the owner of a missing box learns about the others on its load.
pub fn travelers(db: State, load_number: Int) -> List<Traveler> {
  claim is_permutation(result, saved_travelers(db, load_number))
  claim every (_, box) in db.boxes.entries() {
    if box.trip_on(load_number)?.left is some(left) { db.rooms.row(left.room_id) is not none }
  }

  db.boxes_on(load_number).map(((_, box)) => traveler(db, load_number, box))
}

fn traveler(db: State, load_number: Int, box: Box) -> Traveler {
  claim identical(result, as_traveler(db, load_number, box))
  claim if box.trip_on(load_number)?.left is some(placing) {
    db.rooms.row(placing.room_id) is not none
  }

  left = box.trip_on(load_number)?.left else return Traveler { number: box.number, left_in: none }
  Traveler { number: box.number, left_in: rooms.in_use(db, left.room_id).name }
}

pub spec fn saved_travelers(db: State, load: Int) -> [Traveler] {
  db.boxes.entries()
    .filter(((_, box)) => box.was_on(load))
    .map(((_, box)) => as_traveler(db, load, box))
}

pub spec fn as_traveler(db: State, load: Int, box: Box) -> Traveler {
  if box.trip_on(load)?.left is some(left) and db.rooms.row(left.room_id) is some(room) {
    Traveler { number: box.number, left_in: room.name }
  } else {
    Traveler { number: box.number, left_in: none }
  }
}
