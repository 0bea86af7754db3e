// A box's owner or the coordinator says that it's found or missing, or takes that back.
import calls { Seen }
import server/backend { Tx, User }
import ./access
import ./edit_rule { changes_only }
import ./records { Box, BoxNumber, Verdict }
import ./roles { Role }
import ./state { State, stamp }

// What a verdict depends on. A box's trips are left out, since movers may record those late.
pub data Standing {
  box_id: Text,
  number: BoxNumber,
  room_id: Text,
  is_found: Bool,
  is_missing: Bool,
}

pub fn Standing.new(box_id: Str, box: Box) -> Standing {
  Standing {
    box_id,
    number: box.number,
    room_id: box.room_id,
    is_found: box.verdict is :found(_),
    is_missing: box.verdict is :missing(_),
  }
}

export mutation confirm_found(user: User, edit db: State, edit tx: Tx, seen: Seen<Standing>) {
  claim succeeds == may_give(old db, user, seen.value)
  claim if succeeds { db.boxes.row(seen.value.box_id)?.verdict is some(:found(_)) }
  claim if succeeds { changes_only(old db, db, seen.value.box_id, :verdict) }

  give(edit db, user, seen, :found(stamp(tx)))
}

export mutation report_missing(user: User, edit db: State, edit tx: Tx, seen: Seen<Standing>) {
  claim succeeds == may_give(old db, user, seen.value)
  claim if succeeds {
    db.boxes.row(seen.value.box_id)?.verdict is some(:missing(_))
  }

  claim if succeeds { changes_only(old db, db, seen.value.box_id, :verdict) }

  give(edit db, user, seen, :missing(stamp(tx)))
}

export mutation take_back(user: User, edit db: State, seen: Seen<Standing>) {
  claim succeeds == may_give(old db, user, seen.value)
  claim if succeeds { db.boxes.row(seen.value.box_id)?.verdict is some(:awaited) }
  claim if succeeds { changes_only(old db, db, seen.value.box_id, :verdict) }

  give(edit db, user, seen, :awaited)
}

// The store's rules would hold if every verdict were refused. This says which have to be accepted:
// those of the box's owner or the coordinator, from a screen that's up to date.
spec fn may_give(db: State, user: User, seen: Standing) -> Bool {
  db.boxes.row(seen.box_id) is some(box)
    and (box.owner_id == user.id or user.role >= Role.coordinator.rank)
    and seen == Standing(seen.box_id, box)
}

fn give(edit db: State, user: User, seen: Seen<Standing>, verdict: Verdict) {
  id = seen.value.box_id
  box = access.box_to_change(db, user, id)
  seen.check_unchanged(
    Standing(id, box),
    message: "Someone else has just changed box {box.number}. Take another look.",
  )

  db.boxes.put(id, Box { ..box, verdict, searched: [] })

  // If it goes missing again, an old sighting would send people to the wrong room.
  if verdict is :found(_) { db.sightings.remove(id) }
}
