// Anyone who comes across a box can say which room it's in. If that's its own room, its owner or
// the coordinator thereby confirms it found.
import calls { Seen }
import server/backend { Tx, User }
import ./access
import ./records { Box, BoxNumber, Placing, Stamp }
import ./roles { Role }
import ./rooms
import ./sighting_rule { is_handled, is_untouched, keeps_movers_records }
import ./state { State, stamp }
import ./verdicts { Standing }

// Someone who may not see the box always gets `undisclosed`, since each of the others would tell
// them whether it belongs in that room or has been found.
pub type Outcome =
  | confirmed
  | already_confirmed  // and nothing has changed
  | sighting_ended     // of a box that was already confirmed
  | seen_in_own_room
  | seen_astray
  | undisclosed

export mutation report(
  user: User,
  edit db: State,
  edit tx: Tx,
  number: BoxNumber,
  room_id: Text,
) -> Outcome {
  spec is_known = any id: Text { (old db).boxes.row(id)?.number == number }
  claim succeeds == (is_known and (old db).rooms.row(room_id) is not none)
  claim if succeeds {
    every id: Text {
      if (old db).boxes.row(id)?.number == number {
        is_handled(old db, db, user, stamp(old tx), id, room_id, result)
      } else {
        is_untouched(old db, db, id)
      }
    }
  }

  claim keeps_movers_records(old db, db)

  // No box is confirmed found, or loses its report, unless it's in its own room.
  claim every id: Text {
    if (old db).boxes.row(id) is some(was) and was.room_id != room_id {
      db.boxes.row(id)?.verdict == was.verdict
    }
  }

  // Once a box is seen in its own room, no earlier sighting is left to send anyone elsewhere.
  claim if succeeds {
    every id: Text {
      if (old db).boxes.row(id) is some(was)
          and was.number == number
          and was.room_id == room_id
          and db.sightings.row(id) is some(left) {
        left.room_id == room_id
          and left.stamp.user_id == old tx.user_id
          and left.stamp.at >= old tx.now
      }
    }
  }

  // Staff can't use the form to find out where a colleague's box belongs, or whether it's found.
  claim if succeeds and user.role < Role.mover.rank {
    every id: Text {
      if (old db).boxes.row(id) is some(was) and was.number == number and was.owner_id != user.id {
        result is :undisclosed
      }
    }
  }

  (box_id, box) = db.boxes.find(it => it.number, number)
    else fail calls.invalid("There's no box {number}. Check the number on it.", field: "number")
  rooms.check_exists(db, room_id)

  outcome = outcome_of(
    room_id == box.room_id,
    box.verdict is :found(_),
    db.sightings.has(box_id),
    access.is_in_charge(user, box),
  )

  if outcome is :confirmed {
    verdicts.confirm_found(user, edit db, edit tx, Seen.of(Standing(box_id, box)))
  } else if outcome is :sighting_ended {
    db.sightings.remove(box_id)
  } else if outcome is not :already_confirmed {
    // It follows the box's latest tick, even if the clock has been put back since.
    at: Moment = if box.trips.last() is some(trip) { max(trip.loaded.at, tx.now) } else { tx.now }
    db.sightings.put(box_id, Placing { room_id, stamp: Stamp { user_id: tx.user_id, at } })
  }

  if access.may_see(user, box) { outcome } else { :undisclosed }
}

table outcome_of(is_own_room: Bool, is_found: Bool, was_seen: Bool, is_in_charge: Bool) -> Outcome {
  false | _     | _     | _     => :seen_astray
  true  | true  | false | _     => :already_confirmed
  true  | true  | true  | _     => :sighting_ended
  true  | false | _     | true  => :confirmed
  true  | false | _     | false => :seen_in_own_room
}

// A tick ends a sighting by being later, so unticking brings it back. But if the clock has stood
// still or been put back, the sighting has to go.
pub fn end_by_tick(edit db: State, box_id: Str, ticked_at: Moment) {
  if db.sightings.get(box_id) is some(sighting) and sighting.stamp.at >= ticked_at {
    db.sightings.remove(box_id)
  }
}

// A box's latest sighting, unless it's found, it has been put on a cart since or the room has gone.
pub fn current(db: State, box_id: Str, box: Box) -> Placing? {
  if box.verdict is :found(_) { return none }
  sighting = try db.sightings.get(box_id)
  if box.trips.last() is some(trip) and trip.loaded.at > sighting.stamp.at { return none }
  if db.rooms.has(sighting.room_id) { sighting } else { none }
}

pub fn current_room(db: State, box_id: Str, box: Box) -> Text? {
  sighting = try current(db, box_id, box)
  db.rooms.get(sighting.room_id)?.name
}
