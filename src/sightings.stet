// Anyone who comes across a box can say which room it's in. If that's its own room, its owner or
// the coordinator thereby confirms it found.
import calls { Seen }
import server/backend { Tx, User }
import ./access
import ./records { Box, BoxNumber, Placing, Stamp }
import ./rooms
import ./sighting_rule
import ./state { State, stamp }
import ./verdicts { Standing }

// Someone who may not see the box always gets `undisclosed`, since each of the others would tell
// them whether it belongs in that room or has been found.
pub type SightingAnswer =
  | confirmed
  | already_confirmed  // and nothing has changed
  | sighting_ended     // of a box that was already confirmed
  | seen_in_own_room
  | seen_astray
  | undisclosed

export mutation report(
  user: User,
  edit db: State,
  edit tx: Tx,
  number: BoxNumber,
  room_id: Text,
) -> SightingAnswer {
  // The rule: what's accepted, what becomes of each box, and what the sender is told.
  spec is_known = any id: Text { (old db).boxes.row(id)?.number == number }
  claim succeeds == (is_known and (old db).rooms.row(room_id) is not none)
  claim if succeeds {
    every id: Text {
      if (old db).boxes.row(id)?.number == number {
        sighting_rule.is_handled(old db, db, user, stamp(old tx), id, room_id, result)
      } else {
        sighting_rule.is_untouched(old db, db, id)
      }
    }
  }

  // The harms that must never happen, even if that rule is wrong.
  claim sighting_rule.keeps_movers_records(old db, db)
  claim sighting_rule.keeps_verdicts_of_other_rooms(old db, db, room_id)
  claim if succeeds {
    sighting_rule.leaves_no_earlier_sighting(old db, db, stamp(old tx), number, room_id)
  }

  (box_id, box) = db.boxes.find(it => it.number, number)
    else fail calls.invalid("There's no box {number}. Check the number on it.", field: "number")
  rooms.check_exists(db, room_id)

  is_own_room = room_id == box.room_id
  answer: SightingAnswer = if is_own_room and box.verdict is :found(_) {
    if db.sightings.has(box_id) {
      db.sightings.remove(box_id)
      :sighting_ended
    } else {
      :already_confirmed
    }
  } else if is_own_room and access.is_in_charge(user, box) {
    verdicts.confirm_found(user, edit db, edit tx, Seen.of(Standing(box_id, box)))
    :confirmed
  } else {
    db.sightings.put(box_id, Placing { room_id, stamp: after_latest_tick(box, stamp(tx)) })
    if is_own_room { :seen_in_own_room } else { :seen_astray }
  }

  if access.may_see(user, box) { answer } else { :undisclosed }
}

// ## Sightings, finds and ticks
//
// A tick onto a load ends an earlier sighting and overrides an earlier find, and undoing the tick
// brings either back. So each needs to know which came first, though the clock may stand still or
// be put back.
//
// A sighting goes by the clock, since it's saved apart from its box with only a room and a stamp.
// The next two functions keep those times in the order of events. The price is that a tick removes
// a sighting for good if the clock hasn't moved on since.
//
// A find can't pay that price, since only the box's owner or the coordinator may take it back. So
// it goes by a count of the ticks that followed it, which is the box's `ticks_since_verdict`.

// A new sighting is never dated before its box's latest tick.
fn after_latest_tick(box: Box, sent: Stamp) -> Stamp {
  trip = box.trips.last() else return sent
  Stamp { ..sent, at: max(trip.loaded.at, sent.at) }
}

// A new tick removes a sighting that isn't dated before it. `current` only hides an earlier one.
pub fn end_by_tick(edit db: State, box_id: Str, ticked_at: Moment) {
  if db.sightings.get(box_id) is some(sighting) and sighting.stamp.at >= ticked_at {
    db.sightings.remove(box_id)
  }
}

// A box's latest sighting, unless it's found, it has been put on a cart since or the room has gone.
pub fn current(db: State, box_id: Str, box: Box) -> Placing? {
  if box.verdict is :found(_) { return none }
  sighting = try db.sightings.get(box_id)
  if box.trips.last() is some(trip) and trip.loaded.at > sighting.stamp.at { return none }
  if db.rooms.has(sighting.room_id) { sighting } else { none }
}

pub fn current_room(db: State, box_id: Str, box: Box) -> Text? {
  sighting = try current(db, box_id, box)
  db.rooms.get(sighting.room_id)?.name
}
