// The rules that every change has to follow. They run before a change is saved, and each
// `proved require` also has `stet prove` show that no mutation can break its rule.
part of state

pub State is saved_state.Stored {
  keeps_members = true
  keeps_jobs = true
  staff_role = Role.coordinator.rank  // The lowest rank for an export that takes `Staff`.

  // Who may change what.
  fn rules(before: State, after: State, edit tx: saved_state.Tx) {
    State { names, rooms, boxes, contents, sightings, loads } = after
    is_coordinator = tx.role >= Role.coordinator.rank
    is_crew = tx.role >= Role.mover.rank

    only_own_name = names.all_changes(before.names, (id, _, _) => id == tx.user_id)
    tx.guard_rule("only the coordinator names someone else", is_coordinator or only_own_name)

    same_rooms = rooms.all_changes(before.rooms, (_, _, _) => false)
    kept_rooms =
      tx.keeps_rule("only the coordinator changes the rooms", is_coordinator or same_rooms)
    proved require kept_rooms

    same_owners = boxes.all_changes(before.boxes, (_, was, now) => {
      now is none or now?.owner_id == (was?.owner_id else tx.user_id)
    })

    kept_owners = tx.keeps_rule("a box belongs to whoever added it", same_owners)
    proved require kept_owners

    within_share = boxes.all_new_values(
      before.boxes,
      box => box.owner_id,
      id => { boxes.count_by(it => it.owner, id) <= records.max_boxes_each },
    )

    kept_share = tx.keeps_rule(
      "only the coordinator adds more than one person's share of boxes",
      is_coordinator or within_share,
    )
    proved require kept_share

    own_verdicts = boxes.all_changes(before.boxes, (_, was, now) => {
      box = now else return true
      box.owner_id == tx.user_id or box.verdict == (was?.verdict else :awaited)
    })

    kept_verdicts = tx.keeps_rule(
      "only its owner or the coordinator says that a box is found, missing or elsewhere",
      is_coordinator or own_verdicts,
    )
    proved require kept_verdicts

    signed_verdicts = boxes.all_new_values(
      before.boxes,
      box => box.verdict,
      verdict => {
        match verdict {
          :awaited => true
          :missing(given) | :found(given) => given.user_id == tx.user_id
          :elsewhere(find) => find.stamp.user_id == tx.user_id
        }
      },
    )

    kept_signed = tx.keeps_rule("nobody gives a verdict in someone else's name", signed_verdicts)
    proved require kept_signed

    own_labels = boxes.all_changes(before.boxes, (_, was, now) => {
      box = was else return true
      box.owner_id == tx.user_id or (now is some(changed) and has_same_label(box, changed))
    })

    kept_labels = tx.keeps_rule(
      "only its owner or the coordinator edits or removes a box",
      is_coordinator or own_labels,
    )
    proved require kept_labels

    // Otherwise a room could count as complete without a box that belongs in it.
    found_stay_put = boxes.all_changes(before.boxes, (_, was, now) => {
      (some(box), some(changed)) = (was, now) else return true
      box.verdict is not :found(_)
        or (has_same_label(box, changed) and changed.trips.all(trip => box.was_on(trip.load)))
    })

    kept_found = tx.keeps_rule("a box that's found isn't edited or loaded", found_stay_put)
    proved require kept_found

    finds_are_strays = boxes.all_changes(before.boxes, (_, was, now) => {
      box = now else return true
      :elsewhere(find) = box.verdict else return true
      was?.verdict == box.verdict or (not is_found(was) and find.room_id != box.room_id)
    })

    kept_finds = tx.keeps_rule(
      "a box isn't found elsewhere in its own room, or once it's confirmed found",
      finds_are_strays,
    )
    proved require kept_finds

    // Otherwise a mover could take back a find, or revive one, with no tick to show for it.
    counted_ticks = boxes.all_changes(before.boxes, (_, was, now) => {
      (some(box), some(changed)) = (was, now) else return true
      if changed.verdict is not :elsewhere(_) { return true }
      is_new_verdict = changed.ticks_since_verdict == 0
        and has_same_trips(was, now)
        and (is_coordinator or box.owner_id == tx.user_id)
      is_new_verdict or (changed.verdict == box.verdict and counts_its_ticks(box, changed))
    })

    kept_count = tx.keeps_rule("only a later tick overrides a find", counted_ticks)
    proved require kept_count

    own_notes = contents.all_changes(before.contents, (id, was, now) => {
      note = now else return not boxes.has(id)
      note.owner == tx.user_id and (was is none or was?.owner == tx.user_id)
    })

    kept_notes = tx.keeps_rule("only its owner changes the note of what's in a box", own_notes)
    proved require kept_notes

    own_sightings = sightings.all_changes(before.sightings, (_, _, now) => {
      (now else return true).stamp.user_id == tx.user_id
    })

    kept_sightings =
      tx.keeps_rule("nobody reports a sighting in someone else's name", own_sightings)
    proved require kept_sightings

    sightings_end = boxes.all_changes(before.boxes, (id, was, now) => {
      is_new_find = now?.verdict is some(:elsewhere(_)) and now?.verdict != was?.verdict
      not sightings.has(id) or not (is_new_find or (is_found(now) and not is_found(was)))
    })

    kept_sightings_end = tx.keeps_rule("a sighting ends when its box is found", sightings_end)
    proved require kept_sightings_end

    // A room that was searched before a box was loaded may have received it since.
    fresh_searches = boxes.all_changes(before.boxes, (_, was, now) => {
      (some(box), some(changed)) = (was, now) else return true
      changed.searched.all(it => box.was_on(it.load) or not changed.was_on(it.load))
    })

    kept_fresh_searches =
      tx.keeps_rule("a box joins a load with none of its rooms ticked off", fresh_searches)
    proved require kept_fresh_searches

    same_loads = loads.all_changes(before.loads, (_, _, _) => false)
      and boxes.all_changes(before.boxes, (_, was, now) => has_same_trips(was, now))
    kept_loads = tx.keeps_rule("only the crew change a load", is_crew or same_loads)
    proved require kept_loads

    // A search is only as good as the record of its load, which these three rules protect.
    loads_stay = loads.all_changes(before.loads, (_, _, now) => now is not none)
    kept_loads_stay = tx.keeps_rule("a load is never removed", loads_stay)
    proved require kept_loads_stay

    same_riders = boxes.all_changes(before.boxes, (_, was, now) => {
      before.shares_closed_loads(was, now) and before.shares_closed_loads(now, was)
    })

    kept_riders = tx.keeps_rule("a closed load's boxes never change", same_riders)
    proved require kept_riders

    moved_boxes_stay = boxes.all_changes(before.boxes, (_, was, now) => {
      now is not none or (was else return true).trips.is_empty()
    })

    kept_moved_boxes =
      tx.keeps_rule("a box that has been on a load is never removed", moved_boxes_stay)
    proved require kept_moved_boxes

    // The invariants refuse a box on two open loads. This shows that no mutation even tries.
    if not tx.skips_proof {
      proved require if before.is_valid() { after.is_valid() }
    }
  }

  // How the rows agree with each other. A new release also tests these on the rows that it finds.
  fn invariants(before: State, after: State, edit checks: saved_state.Checks) {
    State { rooms, boxes, contents, loads, .. } = after

    stays_closed = loads.all_old_rows(before.loads, load => load.closed is none)
    kept_closed = checks.keeps_rule("a closed load stays closed", stays_closed)
    proved require kept_closed

    one_at_a_time = boxes.all_changes(before.boxes, (_, _, now) => {
      after.earlier_loads_are_closed(now else return true)
    })

    checks.guard_rule("a box is never on two open loads", one_at_a_time)
    proved require if before.is_valid() and checks.have_passed() { after.is_valid() }

    rooms_exist = boxes.all_new_values(before.boxes, box => box.room_id, id => rooms.has(id))
    kept_rooms_exist = checks.keeps_rule("a box belongs in a room that exists", rooms_exist)
    proved require kept_rooms_exist

    finds_are_real = boxes.all_new_values(
      before.boxes,
      box => box.verdict,
      verdict => {
        :elsewhere(find) = verdict else return true
        rooms.has(find.room_id)
      },
    )

    kept_real_finds = checks.keeps_rule("a box is found in a room that exists", finds_are_real)
    proved require kept_real_finds

    used_rooms_stay = rooms.all_changes(before.rooms, (id, _, _) => {
      rooms.has(id) or not after.is_room_in_use(id)
    })

    kept_used_rooms = checks.keeps_rule("a room that has boxes isn't removed", used_rooms_stay)
    proved require kept_used_rooms

    // A proof starts from any rows at all, so the next three let off a row that was already wrong.
    // None is, since every row counts as new when a release tests them.
    trips_are_real = boxes.all_changes(before.boxes, (_, was, now) => {
      box = now else return true
      after.has_real_trips(box) or (was is some(earlier) and not before.has_real_trips(earlier))
    })

    kept_real_trips = checks.keeps_rule("a box's loads and drop-off rooms exist", trips_are_real)
    proved require kept_real_trips

    // A second trip on a load would be left out of its searches.
    one_trip_each = boxes.all_changes(before.boxes, (_, was, now) => {
      if not repeats_a_load(now else return true) { return true }
      was is some(box) and (repeats_a_load(box) or not before.earlier_loads_are_closed(box))
    })

    kept_one_trip = checks.keeps_rule("a box is on a load only once", one_trip_each)
    proved require kept_one_trip

    notes_match = contents.all_changes(before.contents, (id, _, _) => keeps_note(before, after, id))
      and boxes.all_changes(before.boxes, (id, _, _) => keeps_note(before, after, id))
    kept_notes_match = checks.keeps_rule("a note belongs to its box's owner", notes_match)
    proved require kept_notes_match
  }
}

fn is_found(box: Box?) -> Bool { box?.verdict is some(:found(_)) }

fn repeats_a_load(box: Box) -> Bool {
  claim result == not box.trips.all_distinct(trip => trip.load)

  for i, trip in box.trips {
    if box.trips[..i].any(earlier => earlier.load == trip.load) { return true }
  }

  false
}

fn has_same_label(was: Box, now: Box) -> Bool {
  was.number == now.number and was.room_id == now.room_id and was.is_fragile == now.is_fragile
}

// The latest tick is the first to be undone, so undoing one from before the verdict leaves none.
fn counts_its_ticks(was: Box, now: Box) -> Bool {
  now.ticks_since_verdict == max(0, was.ticks_since_verdict + now.trips.size - was.trips.size)
}

// A box has no trips before it's added, or after it's removed.
fn has_same_trips(was: Box?, now: Box?) -> Bool { (was?.trips else []) == (now?.trips else []) }

// Whether each closed load that's in one record of a box is in the other too.
fn State.shares_closed_loads(self, one: Box?, other: Box?) -> Bool {
  box = one else return true
  box.trips.all(trip => not @is_closed(trip.load) or (other is some(it) and it.was_on(trip.load)))
}

// Whether every load that a box has been on is closed, apart from its latest.
fn State.earlier_loads_are_closed(self, box: Box) -> Bool {
  box.trips.is_empty() or box.trips[..box.trips.size - 1].all(trip => @is_closed(trip.load))
}

fn State.has_real_trips(self, box: Box) -> Bool {
  box.trips.all(trip => @loads.has(trip.load) and @rooms.has((trip.left else return true).room_id))
}

fn keeps_note(before: State, after: State, id: Str) -> Bool {
  after.note_matches_box(id) or not before.note_matches_box(id)
}

fn State.note_matches_box(self, id: Str) -> Bool {
  note = @contents.get(id) else return true
  @boxes.get(id)?.owner_id == note.owner
}

spec fn State.is_valid(self) -> Bool {
  every id: Text {
    if @boxes.row(id) is some(box) { @earlier_loads_are_closed(box) }
  }
}

pub proof fn new_state_is_valid() { claim State {}.is_valid() }

// The rule as the brief gives it: of any two trips that a box has made, one is on a closed load.
pub proof fn never_on_two_open_loads(state: State, id: Text) {
  require state.is_valid()
  claim if state.boxes.row(id) is some(box) {
    every i in 0..box.trips.size {
      every j in 0..box.trips.size {
        i == j or not (state.is_open(box.trips[i].load) and state.is_open(box.trips[j].load))
      }
    }
  }
}
