// These tests break each rule on purpose. The mutations never do, so nothing else would notice if
// a rule were weakened or removed.
import ./records { SearchedRoom, Trip, Verdict }

const by_mo = Stamp { user_id: "mo", at: Moment.epoch() }
const open_load = Load { cart: "", started: by_mo }
const closed_load = Load { cart: "", started: by_mo, closed: by_mo }

fn new_box(owner_id: Str, number: records.BoxNumber = 9) -> Box {
  Box { number, owner_id, room_id: "den", packed_at: Moment.epoch() }
}

fn find_by(user_id: Str, room_id: Str = "loft") -> Verdict {
  :elsewhere(Placing { room_id, stamp: Stamp { ..by_mo, user_id } })
}

fn trip_on(load: Int) -> Trip { Trip { load, loaded: by_mo } }

// Load 1 is closed, and 2 and 3 are open. Ann's boxes are for the den. One hasn't moved, one was
// left in the hall by load 1, one is on load 2, and one is found.
fn sample_state() -> State {
  var sample = State {}
  sample.rooms.insert("den", Room { name: "Den", floor: "" })
  sample.rooms.insert("hall", Room { name: "Hall", floor: "" })
  sample.rooms.insert("loft", Room { name: "Loft", floor: "" })
  sample.loads.insert(1, closed_load)
  for number in [2, 3] { sample.loads.insert(number, open_load) }
  trip = Trip { load: 1, loaded: by_mo, left: Placing { room_id: "hall", stamp: by_mo } }
  sample.boxes.insert("packed", new_box("ann", number: 1))
  sample.boxes.insert("moved", Box { ..new_box("ann", number: 2), trips: [trip] })
  sample.boxes.insert("riding", Box { ..new_box("ann", number: 3), trips: [trip_on(2)] })
  sample.boxes.insert("found", Box { ..new_box("ann", number: 4), verdict: :found(by_mo) })
  sample.contents.insert("packed", note_by("ann", "Mugs"))
  sample
}

fn note_by(owner_id: Str, text: Contents) -> Private<Contents> { Private(owner_id, text) }

table role_of(user_id: Str) -> Role {
  "cora" => :coordinator
  "mo"   => :mover
  else   => :staff
}

// The name of the first rule that a change breaks.
fn broken_rule(before: State, user_id: Str, make_edit: fn(edit State)) -> Text? {
  var after = copy before, tx = saved_state.fake_tx(user_id, Moment.epoch(), role_of(user_id).rank)
  make_edit(edit after)
  saved_state.run_rules(before, after, edit tx)
  tx.broken_rule.map(rule => "{rule.text()}")
}

fn is_allowed(user_id: Str, make_edit: fn(edit State)) -> Bool {
  broken_rule(sample_state(), user_id, make_edit) is none
}

// What stops even the coordinator from making a change.
fn refusal(make_edit: fn(edit State)) -> Text? { broken_rule(sample_state(), "cora", make_edit) }

fn box_refusal(id: Str, make_edit: fn(edit Box)) -> Text? {
  refusal(db => { _ = db.boxes.update(id, make_edit) })
}

fn may_change_box(user_id: Str, make_edit: fn(edit Box)) -> Bool {
  is_allowed(user_id, db => { _ = db.boxes.update("moved", make_edit) })
}

test "only the coordinator names someone else" {
  expect is_allowed(each("ann", "cora"), db => db.names.put("ann", "Ann"))
  expect not is_allowed(each("bo", "mo"), db => db.names.put("ann", "Ann"))
}

test "only the coordinator changes the rooms" {
  lab = Room { name: "Lab", floor: "" }
  expect is_allowed("cora", db => db.rooms.put("lab", lab))
  expect not is_allowed(each("ann", "mo"), db => db.rooms.put(each("lab", "den"), lab))
  expect not is_allowed("mo", db => db.rooms.remove("loft"))
}

test "a box belongs to whoever added it" {
  expect is_allowed("bo", db => db.boxes.put("new", new_box("bo")))
  expect not is_allowed("bo", db => db.boxes.put("new", new_box("ann")))
  expect not may_change_box(each("ann", "bo", "cora"), box => { box.owner_id = "bo" })
}

test "only its owner or the coordinator says that a box is found, missing or elsewhere" {
  user_id = each("ann", "cora", "bo", "mo", "")
  given = Stamp { ..by_mo, user_id }
  verdict = each(Verdict.found(given), Verdict.missing(given), find_by(user_id))
  expect may_change_box(user_id, box => { box.verdict = verdict }) == (user_id is "ann" | "cora")
}

test "nobody gives a verdict in someone else's name" {
  verdict = each(Verdict.found(by_mo), Verdict.missing(by_mo), find_by("mo"))
  expect not may_change_box(each("ann", "cora"), box => { box.verdict = verdict })
}

test "only its owner or the coordinator edits or removes a box" {
  (allowed, other) = (each("ann", "cora"), each("bo", "mo"))
  expect may_change_box(allowed, box => { box.room_id = "loft" })
  expect is_allowed(allowed, remove_packed_box)
  expect not may_change_box(other, box => { box.room_id = "loft" })
  expect not may_change_box(other, box => { box.number = 7 })
  expect not may_change_box(other, box => { box.is_fragile = true })
  expect not is_allowed(other, remove_packed_box)
}

fn remove_packed_box(edit db: State) {
  db.boxes.remove("packed")
  db.contents.remove("packed")
}

test "only its owner changes the note of what's in a box" {
  other = each("bo", "cora")
  expect is_allowed("ann", db => db.contents.put("packed", note_by("ann", "Cups")))
  expect not is_allowed(other, db => db.contents.put("packed", note_by("ann", "Cups")))
  expect not is_allowed(other, db => db.contents.put("packed", note_by(other, "Cups")))
  expect not is_allowed(other, db => db.contents.remove("packed"))
}

test "nobody reports a sighting in someone else's name" {
  sighting = Placing { room_id: "hall", stamp: by_mo }
  expect is_allowed("mo", db => db.sightings.put("packed", sighting))
  expect not is_allowed(each("ann", "cora"), db => db.sightings.put("packed", sighting))

  // Nor can they change the room, and leave the last reporter's name on it.
  var seen = sample_state()
  seen.sightings.insert("packed", sighting)
  altered = Placing { ..sighting, room_id: "loft" }
  expect broken_rule(seen, "bo", db => db.sightings.put("packed", altered))
    == "nobody reports a sighting in someone else's name"
}

test "only the crew change a load" {
  trip = Trip { load: 2, loaded: by_mo }
  expect may_change_box(each("mo", "cora"), box => box.trips.push(trip))
  expect is_allowed("mo", db => db.loads.put(2, closed_load))
  expect not may_change_box("ann", box => box.trips.push(trip))
  expect not may_change_box("ann", box => { box.trips[0].left = none })
  expect not is_allowed("ann", db => db.loads.put(each(2, 4), closed_load))
  expect not is_allowed("ann", db => db.boxes.remove("moved"))
}

test "a closed load stays closed" {
  expect not is_allowed("cora", db => db.loads.put(1, open_load))
  expect not is_allowed("cora", db => db.loads.remove(1))
}

test "a box is never on two open loads" {
  expect not may_change_box("mo", box => {
    for load in [2, 3] { box.trips.push(Trip { load, loaded: by_mo }) }
  })
}

test "a box belongs in a room that exists" {
  expect not may_change_box("ann", box => { box.room_id = "nowhere" })
  expect not is_allowed("cora", db => db.rooms.remove(each("den", "hall")))
  expect is_allowed("cora", db => db.rooms.remove("loft"))
}

test "a load is never removed" {
  expect refusal(db => db.loads.remove(each(1, 2, 3))) == "a load is never removed"
}

test "a closed load's boxes never change" {
  rule = "a closed load's boxes never change"
  expect box_refusal("packed", box => box.trips.push(trip_on(1))) == rule
  expect box_refusal("moved", box => box.trips.clear()) == rule
  expect box_refusal("moved", box => { box.trips[0].load = 2 }) == rule
  expect box_refusal("riding", box => { box.trips[0].load = 1 }) == rule
  expect refusal(db => db.boxes.put("new", Box { ..new_box("cora"), trips: [trip_on(1)] })) == rule
  expect refusal(db => db.boxes.remove("moved")) == rule

  // Its rooms can still be corrected, and an open load's boxes can be unticked.
  expect box_refusal("moved", box => { box.trips[0].left = none }) is none
  expect box_refusal("riding", box => box.trips.clear()) is none
}

test "a box that has been on a load is never removed, even while the load is open" {
  expect refusal(db => db.boxes.remove("riding"))
    == "a box that has been on a load is never removed"
}

test "a box's loads and drop-off rooms exist" {
  rule = "a box's loads and drop-off rooms exist"
  nowhere = Placing { room_id: "nowhere", stamp: by_mo }
  expect box_refusal("packed", box => box.trips.push(trip_on(4))) == rule
  expect box_refusal(each("moved", "riding"), box => { box.trips[0].left = nowhere }) == rule
}

test "a note belongs to its box's owner" {
  rule = "a note belongs to its box's owner"
  expect refusal(db => db.contents.put(each("moved", "no box"), note_by("cora", "Cups"))) == rule
  expect refusal(db => db.boxes.remove("packed")) == rule
}

test "a box that's found isn't edited or loaded" {
  rule = "a box that's found isn't edited or loaded"
  expect box_refusal("found", box => { box.room_id = "loft" }) == rule
  expect box_refusal("found", box => { box.number = 7 }) == rule
  expect box_refusal("found", box => box.trips.push(trip_on(2))) == rule
  expect box_refusal("found", box => { box.verdict = :awaited }) is none
}

test "a box isn't found elsewhere in its own room, or once it's confirmed found" {
  rule = "a box isn't found elsewhere in its own room, or once it's confirmed found"
  expect box_refusal("packed", box => { box.verdict = find_by("cora", room_id: "den") }) == rule
  expect box_refusal("found", box => { box.verdict = find_by("cora") }) == rule
}

// Ann has found her box that hasn't moved in the loft.
fn state_with_a_find() -> State {
  var sample = sample_state()
  _ = sample.boxes.update("packed", box => { box.verdict = find_by("ann") })
  sample
}

test "only its owner or the coordinator takes back that a box is found elsewhere" {
  user_id = each("ann", "cora", "bo", "mo")
  rule = broken_rule(state_with_a_find(), user_id, db => {
    _ = db.boxes.update("packed", box => { box.verdict = :awaited })
  })

  expect (rule is none) == (user_id is "ann" | "cora")
}

test "only a later tick overrides a find" {
  (user_id, is_ticked, count) = (each("mo", "cora"), each(false, true), each(0, 1, 2))
  rule = broken_rule(state_with_a_find(), user_id, db => {
    _ = db.boxes.update("packed", box => {
      if is_ticked { box.trips.push(trip_on(2)) }
      box.ticks_since_verdict = count
    })
  })

  is_right = count == if is_ticked { 1 } else { 0 }
  expect (rule else "") == if is_right { "" } else { "only a later tick overrides a find" }
}

test "a box is found in a room that exists" {
  expect box_refusal("packed", box => { box.verdict = find_by("cora", room_id: "nowhere") })
    == "a box is found in a room that exists"
  expect broken_rule(state_with_a_find(), "cora", db => db.rooms.remove("loft"))
    == "a room that has boxes isn't removed"
}

test "a sighting ends when its box is found" {
  var seen = sample_state()
  seen.sightings.insert("packed", Placing { room_id: "hall", stamp: by_mo })
  verdict = each(Verdict.found(Stamp { ..by_mo, user_id: "ann" }), find_by("ann"))
  found = Box { ..new_box("ann", number: 1), verdict }
  expect broken_rule(seen, "ann", db => db.boxes.put("packed", found))
    == "a sighting ends when its box is found"
}

test "a box is on a load only once" {
  expect box_refusal("moved", box => box.trips.push(trip_on(1))) == "a box is on a load only once"
}

test "a box joins a load with none of its rooms ticked off" {
  var searched = sample_state()
  tick = SearchedRoom { load: 2, room_id: "hall", user_id: "mo" }
  _ = searched.boxes.update("packed", box => box.searched.push(tick))
  load = each(2, 3)
  rule = broken_rule(searched, "mo", db => {
    _ = db.boxes.update("packed", box => box.trips.push(trip_on(load)))
  })

  expect (rule else "")
    == if load == 2 { "a box joins a load with none of its rooms ticked off" } else { "" }
}

test "only the coordinator adds more than one person's share of boxes" {
  var full = sample_state()
  for number in 1001..=2000 { full.boxes.insert("{number}", new_box("bo", number: number)) }
  expect broken_rule(full, "bo", db => db.boxes.put("new", new_box("bo")))
    == "only the coordinator adds more than one person's share of boxes"
  expect broken_rule(full, "ann", db => db.boxes.put("new", new_box("ann"))) is none

  // Someone who had more before there was a limit can still look after them.
  full.boxes.insert("extra", new_box("bo"))
  found = Box { ..new_box("bo"), verdict: :found(Stamp { ..by_mo, user_id: "bo" }) }
  expect broken_rule(full, "bo", db => db.boxes.put("extra", found)) is none
}
