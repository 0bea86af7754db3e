// A box's owner or the coordinator says that it's found, missing or in another room, or takes that
// back.
import calls { Seen }
import server/backend { Tx, User }
import ./access
import ./edit_rule { changes_only }
import ./progress
import ./records { Box, BoxNumber, Placing, Verdict }
import ./roles { Role }
import ./rooms
import ./state { State, stamp }

// What a verdict depends on. A box's trips are left out, since movers may record those late.
pub data Standing {
  box_id: Text,
  number: BoxNumber,
  room_id: Text,
  is_found: Bool,
  is_missing: Bool,
  found_in_id: Text?,
}

pub fn Standing.new(box_id: Str, box: Box) -> Standing {
  Standing {
    box_id,
    number: box.number,
    room_id: box.room_id,
    is_found: box.verdict is :found(_),
    is_missing: box.verdict is :missing(_),
    found_in_id: if box.verdict is :elsewhere(find) { find.room_id } else { none },
  }
}

export mutation confirm_found(user: User, edit db: State, edit tx: Tx, seen: Seen<Standing>) {
  claim succeeds == may_give(old db, user, seen.value)
  claim if succeeds { db.boxes.row(seen.value.box_id)?.verdict is some(:found(_)) }
  claim if succeeds { changes_only(old db, db, seen.value.box_id, :verdict) }

  give(edit db, user, seen, :found(stamp(tx)))
}

export mutation report_missing(user: User, edit db: State, edit tx: Tx, seen: Seen<Standing>) {
  claim succeeds == may_give(old db, user, seen.value)
  claim if succeeds {
    db.boxes.row(seen.value.box_id)?.verdict is some(:missing(_))
  }

  claim if succeeds { changes_only(old db, db, seen.value.box_id, :verdict) }

  give(edit db, user, seen, :missing(stamp(tx)))
}

export mutation report_elsewhere(
  user: User,
  edit db: State,
  edit tx: Tx,
  seen: Seen<Standing>,
  room_id: Text,
) {
  spec is_other_room = (old db).rooms.row(room_id) is not none and room_id != seen.value.room_id
  claim succeeds
    == (may_give(old db, user, seen.value) and not seen.value.is_found and is_other_room)
  claim if succeeds {
    db.boxes.row(seen.value.box_id) is some(saved) and saved.current_find()?.room_id == room_id
  }

  claim if succeeds { changes_only(old db, db, seen.value.box_id, :verdict) }

  // Nobody is told that a room is done because one of its boxes turned up in another.
  claim if succeeds {
    every id: Text { progress.is_done(db, id) == progress.is_done(old db, id) }
  }

  give(edit db, user, seen, :elsewhere(Placing { room_id, stamp: stamp(tx) }))
}

export mutation take_back(user: User, edit db: State, seen: Seen<Standing>) {
  claim succeeds == may_give(old db, user, seen.value)
  claim if succeeds { db.boxes.row(seen.value.box_id)?.verdict is some(:awaited) }
  claim if succeeds { changes_only(old db, db, seen.value.box_id, :verdict) }

  give(edit db, user, seen, :awaited)
}

// The store's rules would hold if every verdict were refused. This says which have to be accepted:
// those of the box's owner or the coordinator, from a screen that's up to date.
spec fn may_give(db: State, user: User, seen: Standing) -> Bool {
  db.boxes.row(seen.box_id) is some(box)
    and (box.owner_id == user.id or user.role >= Role.coordinator.rank)
    and seen == Standing(seen.box_id, box)
}

fn give(edit db: State, user: User, seen: Seen<Standing>, verdict: Verdict) {
  id = seen.value.box_id
  box = access.box_to_change(db, user, id)
  seen.check_unchanged(
    Standing(id, box),
    message: "Someone else has just changed box {box.number}. Take another look.",
  )

  if verdict is :elsewhere(find) { check_may_be_in(db, box, find.room_id) }
  db.boxes.put(id, Box { ..box, verdict, searched: [], ticks_since_verdict: 0 })

  // If it goes missing again, an old sighting would send people to the wrong room.
  if verdict is :found(_) | :elsewhere(_) { db.sightings.remove(id) }
}

fn check_may_be_in(db: State, box: Box, room_id: Str) {
  if box.verdict is :found(_) {
    fail calls.invalid("Box {box.number} has been confirmed found. Take that back first.")
  }

  rooms.check_exists(db, room_id)
  if room_id == box.room_id {
    fail calls.invalid("Box {box.number} belongs in that room. If it's there, confirm it found.")
  }
}
