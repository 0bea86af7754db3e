// Anyone who comes across a stray box can tell its owner where it is.
import calls
import server/backend { Tx, User }
import ./records { Box, BoxNumber, Placing, Stamp }
import ./rooms
import ./state { State }

// The reply says nothing about the box, which may be anyone's.
export mutation report(_: User, edit db: State, edit tx: Tx, number: BoxNumber, room_id: Text) {
  (box_id, box) = db.boxes.find(it => it.number, number)
    else fail calls.invalid("There's no box {number}. Check the number on it.", field: "number")
  rooms.check_exists(db, room_id)

  // It follows the box's latest tick, even if the clock has been put back since.
  at: Moment = if box.trips.last() is some(trip) { max(trip.loaded.at, tx.now) } else { tx.now }
  db.sightings.put(box_id, Placing { room_id, stamp: Stamp { user_id: tx.user_id, at } })
}

// A tick ends a sighting by being later, so unticking brings it back. But if the clock has stood
// still or been put back, the sighting has to go.
pub fn end_by_tick(edit db: State, box_id: Str, ticked_at: Moment) {
  if db.sightings.get(box_id) is some(sighting) and sighting.stamp.at >= ticked_at {
    db.sightings.remove(box_id)
  }
}

// A box's latest sighting, unless it's found, it has been put on a cart since or the room has gone.
pub fn current(db: State, box_id: Str, box: Box) -> Placing? {
  if box.verdict is :found(_) { return none }
  sighting = try db.sightings.get(box_id)
  if box.trips.last() is some(trip) and trip.loaded.at > sighting.stamp.at { return none }
  if db.rooms.has(sighting.room_id) { sighting } else { none }
}

pub fn current_room(db: State, box_id: Str, box: Box) -> Text? {
  sighting = try current(db, box_id, box)
  db.rooms.get(sighting.room_id)?.name
}
