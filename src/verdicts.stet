// A box's owner or the coordinator says that it's found or missing, or takes that back.
import calls { Seen }
import server/backend { Tx, User }
import ./access
import ./records { Box, BoxNumber, Verdict }
import ./state { State, stamp }

// What a verdict depends on. A box's trips are left out, since movers may record those late.
pub data Standing {
  box_id: Text,
  number: BoxNumber,
  room_id: Text,
  is_found: Bool,
  is_missing: Bool,
}

pub fn Standing.new(box_id: Str, box: Box) -> Standing {
  Standing {
    box_id,
    number: box.number,
    room_id: box.room_id,
    is_found: box.verdict is :found(_),
    is_missing: box.verdict is :missing(_),
  }
}

export mutation confirm_found(user: User, edit db: State, edit tx: Tx, seen: Seen<Standing>) {
  give(edit db, user, seen, :found(stamp(tx)))
}

export mutation report_missing(user: User, edit db: State, edit tx: Tx, seen: Seen<Standing>) {
  give(edit db, user, seen, :missing(stamp(tx)))
}

export mutation take_back(user: User, edit db: State, seen: Seen<Standing>) {
  give(edit db, user, seen, :awaited)
}

fn give(edit db: State, user: User, seen: Seen<Standing>, verdict: Verdict) {
  id = seen.value.box_id
  box = access.box_to_change(db, user, id)
  seen.check_unchanged(
    Standing(id, box),
    message: "Someone else has just changed box {box.number}. Take another look.",
  )

  db.boxes.put(id, Box { ..box, verdict, searched: [] })

  // If it goes missing again, an old sighting would send people to the wrong room.
  if verdict is :found(_) { db.sightings.remove(id) }
}
