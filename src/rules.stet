// The rules that every change has to follow, by subject. They run before a change is saved, and
// each `proved require` also has `stet prove` show that no mutation can break its rule.
//
// A subject's `_rules` say how its rows may change, and who may change them. Its `_invariants` say
// how they agree with other rows, and a new release also tests those on the rows that it finds.
// state.stet's indexes keep boxes' numbers and rooms' names unique.
part of state

// Each of these two functions needs a `proved require` of its own. That's what passes the subjects'
// on to be proved of each mutation (stet doc 18.2).
pub State is saved_state.Stored {
  keeps_members = true
  keeps_jobs = true
  staff_role = Role.coordinator.rank  // The lowest rank for an export that takes `Staff`.

  fn rules(before: State, after: State, edit tx: saved_state.Tx) {
    // A new table won't compile until it's listed here, as a reminder to give it rules.
    State { names: _, rooms: _, boxes: _, contents: _, sightings: _, loads: _ } = after

    name_rules(before, after, edit tx)
    room_rules(before, after, edit tx)
    label_rules(before, after, edit tx)
    verdict_rules(before, after, edit tx)
    note_rules(before, after, edit tx)
    sighting_rules(before, after, edit tx)
    search_rules(before, after, edit tx)
    load_rules(before, after, edit tx)

    // The invariants refuse a box on two open loads. This shows that no mutation even tries.
    if not tx.skips_proof {
      proved require if before.is_valid() { after.is_valid() }
    }
  }

  fn invariants(before: State, after: State, edit checks: saved_state.Checks) {
    open_load_invariants(before, after, edit checks)
    proved require if before.is_valid() and checks.have_passed() { after.is_valid() }

    trip_invariants(before, after, edit checks)
    room_invariants(before, after, edit checks)
    note_invariants(before, after, edit checks)
  }
}

fn is_coordinator(tx: saved_state.Tx) -> Bool { tx.role >= Role.coordinator.rank }
fn is_crew(tx: saved_state.Tx) -> Bool { tx.role >= Role.mover.rank }

// ## People's names

fn name_rules(before: State, after: State, edit tx: saved_state.Tx) {
  only_own_name = after.names.all_changes(before.names, (id, _, _) => id == tx.user_id)
  tx.guard_rule("only the coordinator names someone else", is_coordinator(tx) or only_own_name)
}

// ## Rooms

fn room_rules(before: State, after: State, edit tx: saved_state.Tx) {
  same_rooms = after.rooms.all_changes(before.rooms, (_, _, _) => false)
  kept_rooms =
    tx.keeps_rule("only the coordinator changes the rooms", is_coordinator(tx) or same_rooms)
  proved require kept_rooms
}

fn room_invariants(before: State, after: State, edit checks: saved_state.Checks) {
  rooms_exist =
    after.boxes.all_new_values(before.boxes, box => box.room_id, id => after.rooms.has(id))
  kept_rooms_exist = checks.keeps_rule("a box belongs in a room that exists", rooms_exist)
  proved require kept_rooms_exist

  finds_are_real = after.boxes.all_new_values(
    before.boxes,
    box => box.verdict,
    verdict => {
      :elsewhere(find) = verdict else return true
      after.rooms.has(find.room_id)
    },
  )

  kept_real_finds = checks.keeps_rule("a box is found in a room that exists", finds_are_real)
  proved require kept_real_finds

  used_rooms_stay = after.rooms.all_changes(before.rooms, (id, _, _) => {
    after.rooms.has(id) or not after.is_room_in_use(id)
  })

  kept_used_rooms = checks.keeps_rule("a room that has boxes isn't removed", used_rooms_stay)
  proved require kept_used_rooms
}

// ## Boxes' owners and labels
// A label's room is under Rooms, and removing a box that has moved is under Loads.

fn label_rules(before: State, after: State, edit tx: saved_state.Tx) {
  same_owners = after.boxes.all_changes(before.boxes, (_, was, now) => {
    now is none or now?.owner_id == (was?.owner_id else tx.user_id)
  })

  kept_owners = tx.keeps_rule("a box belongs to whoever added it", same_owners)
  proved require kept_owners

  within_share = after.boxes.all_new_values(
    before.boxes,
    box => box.owner_id,
    id => after.boxes.count_by(it => it.owner, id) <= records.max_boxes_each,
  )

  kept_share = tx.keeps_rule(
    "only the coordinator adds more than one person's share of boxes",
    is_coordinator(tx) or within_share,
  )
  proved require kept_share

  own_labels = after.boxes.all_changes(before.boxes, (_, was, now) => {
    box = was else return true
    box.owner_id == tx.user_id or (now is some(changed) and has_same_label(box, changed))
  })

  kept_labels = tx.keeps_rule(
    "only its owner or the coordinator edits or removes a box",
    is_coordinator(tx) or own_labels,
  )
  proved require kept_labels

  // Otherwise a room could count as complete without a box that belongs in it.
  found_stay_put = after.boxes.all_changes(before.boxes, (_, was, now) => {
    (some(box), some(changed)) = (was, now) else return true
    box.verdict is not :found(_)
      or (has_same_label(box, changed) and changed.trips.all(trip => box.was_on(trip.load)))
  })

  kept_found = tx.keeps_rule("a box that's found isn't edited or loaded", found_stay_put)
  proved require kept_found
}

fn has_same_label(was: Box, now: Box) -> Bool {
  was.number == now.number and was.room_id == now.room_id and was.is_fragile == now.is_fragile
}

// ## Verdicts: found, missing or elsewhere

fn verdict_rules(before: State, after: State, edit tx: saved_state.Tx) {
  own_verdicts = after.boxes.all_changes(before.boxes, (_, was, now) => {
    box = now else return true
    box.owner_id == tx.user_id or box.verdict == (was?.verdict else :awaited)
  })

  kept_verdicts = tx.keeps_rule(
    "only its owner or the coordinator says that a box is found, missing or elsewhere",
    is_coordinator(tx) or own_verdicts,
  )
  proved require kept_verdicts

  signed_verdicts = after.boxes.all_new_values(
    before.boxes,
    box => box.verdict,
    verdict => {
      match verdict {
        :awaited => true
        :missing(given) | :found(given) => given.user_id == tx.user_id
        :elsewhere(find) => find.stamp.user_id == tx.user_id
      }
    },
  )

  kept_signed = tx.keeps_rule("nobody gives a verdict in someone else's name", signed_verdicts)
  proved require kept_signed

  finds_are_strays = after.boxes.all_changes(before.boxes, (_, was, now) => {
    box = now else return true
    :elsewhere(find) = box.verdict else return true
    was?.verdict == box.verdict or (not is_found(was) and find.room_id != box.room_id)
  })

  kept_finds = tx.keeps_rule(
    "a box isn't found elsewhere in its own room, or once it's confirmed found",
    finds_are_strays,
  )
  proved require kept_finds

  // Otherwise a mover could take back a find, or revive one, with no tick to show for it.
  counted_ticks = after.boxes.all_changes(before.boxes, (_, was, now) => {
    (some(box), some(changed)) = (was, now) else return true
    if changed.verdict is not :elsewhere(_) { return true }
    is_new_verdict = changed.ticks_since_verdict == 0
      and has_same_trips(was, now)
      and (is_coordinator(tx) or box.owner_id == tx.user_id)
    is_new_verdict or (changed.verdict == box.verdict and counts_its_ticks(box, changed))
  })

  kept_count = tx.keeps_rule("only a later tick overrides a find", counted_ticks)
  proved require kept_count
}

fn is_found(box: Box?) -> Bool { box?.verdict is some(:found(_)) }

// The latest tick is the first to be undone, so undoing one from before the verdict leaves none.
fn counts_its_ticks(was: Box, now: Box) -> Bool {
  now.ticks_since_verdict == max(0, was.ticks_since_verdict + now.trips.size - was.trips.size)
}

// ## Notes of what's in a box

fn note_rules(before: State, after: State, edit tx: saved_state.Tx) {
  own_notes = after.contents.all_changes(before.contents, (id, was, now) => {
    note = now else return not after.boxes.has(id)
    note.owner == tx.user_id and (was is none or was?.owner == tx.user_id)
  })

  kept_notes = tx.keeps_rule("only its owner changes the note of what's in a box", own_notes)
  proved require kept_notes
}

fn note_invariants(before: State, after: State, edit checks: saved_state.Checks) {
  State { boxes, contents, .. } = after
  notes_match = contents.all_changes(before.contents, (id, _, _) => keeps_note(before, after, id))
    and boxes.all_changes(before.boxes, (id, _, _) => keeps_note(before, after, id))
  kept_notes_match = checks.keeps_rule("a note belongs to its box's owner", notes_match)
  proved require kept_notes_match
}

// This lets off a note that was already wrong, for the reason that trip_invariants gives.
fn keeps_note(before: State, after: State, id: Str) -> Bool {
  after.note_matches_box(id) or not before.note_matches_box(id)
}

fn State.note_matches_box(self, id: Str) -> Bool {
  note = @contents.get(id) else return true
  @boxes.get(id)?.owner_id == note.owner
}

// ## Sightings

fn sighting_rules(before: State, after: State, edit tx: saved_state.Tx) {
  own_sightings = after.sightings.all_changes(before.sightings, (_, _, now) => {
    (now else return true).stamp.user_id == tx.user_id
  })

  kept_sightings = tx.keeps_rule("nobody reports a sighting in someone else's name", own_sightings)
  proved require kept_sightings

  sightings_end = after.boxes.all_changes(before.boxes, (id, was, now) => {
    is_new_find = now?.verdict is some(:elsewhere(_)) and now?.verdict != was?.verdict
    not after.sightings.has(id) or not (is_new_find or (is_found(now) and not is_found(was)))
  })

  kept_sightings_end = tx.keeps_rule("a sighting ends when its box is found", sightings_end)
  proved require kept_sightings_end
}

// ## Searches

fn search_rules(before: State, after: State, edit tx: saved_state.Tx) {
  // A room that was searched before a box was loaded may have received it since.
  fresh_searches = after.boxes.all_changes(before.boxes, (_, was, now) => {
    (some(box), some(changed)) = (was, now) else return true
    changed.searched.all(it => box.was_on(it.load) or not changed.was_on(it.load))
  })

  kept_fresh_searches =
    tx.keeps_rule("a box joins a load with none of its rooms ticked off", fresh_searches)
  proved require kept_fresh_searches
}

// ## Loads

fn load_rules(before: State, after: State, edit tx: saved_state.Tx) {
  same_loads = after.loads.all_changes(before.loads, (_, _, _) => false)
    and after.boxes.all_changes(before.boxes, (_, was, now) => has_same_trips(was, now))
  kept_loads = tx.keeps_rule("only the crew change a load", is_crew(tx) or same_loads)
  proved require kept_loads

  // A search is only as good as the record of its load, which these three rules protect.
  loads_stay = after.loads.all_changes(before.loads, (_, _, now) => now is not none)
  kept_loads_stay = tx.keeps_rule("a load is never removed", loads_stay)
  proved require kept_loads_stay

  same_riders = after.boxes.all_changes(before.boxes, (_, was, now) => {
    before.shares_closed_loads(was, now) and before.shares_closed_loads(now, was)
  })

  kept_riders = tx.keeps_rule("a closed load's boxes never change", same_riders)
  proved require kept_riders

  moved_boxes_stay = after.boxes.all_changes(before.boxes, (_, was, now) => {
    now is not none or (was else return true).trips.is_empty()
  })

  kept_moved_boxes =
    tx.keeps_rule("a box that has been on a load is never removed", moved_boxes_stay)
  proved require kept_moved_boxes
}

fn open_load_invariants(before: State, after: State, edit checks: saved_state.Checks) {
  stays_closed = after.loads.all_old_rows(before.loads, load => load.closed is none)
  kept_closed = checks.keeps_rule("a closed load stays closed", stays_closed)
  proved require kept_closed

  // `rules` and `invariants` each prove this one, as `is_valid`.
  one_at_a_time = after.boxes.all_changes(before.boxes, (_, _, now) => {
    after.earlier_loads_are_closed(now else return true)
  })

  checks.guard_rule("a box is never on two open loads", one_at_a_time)
}

fn trip_invariants(before: State, after: State, edit checks: saved_state.Checks) {
  // A proof starts from any rows at all, so these two let off a row that was already wrong.
  // None is, since every row counts as new when a release tests them.
  trips_are_real = after.boxes.all_changes(before.boxes, (_, was, now) => {
    box = now else return true
    after.has_real_trips(box) or (was is some(earlier) and not before.has_real_trips(earlier))
  })

  kept_real_trips = checks.keeps_rule("a box's loads and drop-off rooms exist", trips_are_real)
  proved require kept_real_trips

  // A second trip on a load would be left out of its searches.
  one_trip_each = after.boxes.all_changes(before.boxes, (_, was, now) => {
    if not repeats_a_load(now else return true) { return true }
    was is some(box) and (repeats_a_load(box) or not before.earlier_loads_are_closed(box))
  })

  kept_one_trip = checks.keeps_rule("a box is on a load only once", one_trip_each)
  proved require kept_one_trip
}

// A box has no trips before it's added, or after it's removed.
fn has_same_trips(was: Box?, now: Box?) -> Bool { (was?.trips else []) == (now?.trips else []) }

// Whether each closed load that's in one record of a box is in the other too.
fn State.shares_closed_loads(self, one: Box?, other: Box?) -> Bool {
  box = one else return true
  box.trips.all(trip => not @is_closed(trip.load) or (other is some(it) and it.was_on(trip.load)))
}

// Whether every load that a box has been on is closed, apart from its latest.
fn State.earlier_loads_are_closed(self, box: Box) -> Bool {
  box.trips.is_empty() or box.trips[..box.trips.size - 1].all(trip => @is_closed(trip.load))
}

fn State.has_real_trips(self, box: Box) -> Bool {
  box.trips.all(trip => @loads.has(trip.load) and @rooms.has((trip.left else return true).room_id))
}

fn repeats_a_load(box: Box) -> Bool {
  claim result == not box.trips.all_distinct(trip => trip.load)

  for i, trip in box.trips {
    if box.trips[..i].any(earlier => earlier.load == trip.load) { return true }
  }

  false
}

// No box is on two open loads.
spec fn State.is_valid(self) -> Bool {
  every id: Text {
    if @boxes.row(id) is some(box) { @earlier_loads_are_closed(box) }
  }
}

pub proof fn new_state_is_valid() { claim State {}.is_valid() }

// The rule as the brief gives it: of any two trips that a box has made, one is on a closed load.
pub proof fn never_on_two_open_loads(state: State, id: Text) {
  require state.is_valid()
  claim if state.boxes.row(id) is some(box) {
    every i in 0..box.trips.size {
      every j in 0..box.trips.size {
        i == j or not (state.is_open(box.trips[i].load) and state.is_open(box.trips[j].load))
      }
    }
  }
}
