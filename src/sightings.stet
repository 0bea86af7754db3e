// Anyone who comes across a stray box can tell its owner where it is.
import calls
import server/backend { Tx, User }
import ./records { Box, BoxNumber, Placing }
import ./rooms
import ./state { State, stamp }

// The reply says nothing about the box, which may be anyone's.
export mutation report(_: User, edit db: State, edit tx: Tx, number: BoxNumber, room_id: Text) {
  (box_id, _) = db.boxes.find(it => it.number, number)
    else fail calls.invalid("There's no box {number}. Check the number on it.", field: "number")
  rooms.check_exists(db, room_id)
  db.sightings.put(box_id, Placing { room_id, stamp: stamp(tx) })
}

// The name of the room where a box was last seen, unless it has been put on a cart since.
pub fn current_room(db: State, box_id: Str, box: Box) -> Text? {
  sighting = try db.sightings.get(box_id)
  if box.trips.last() is some(trip) and trip.loaded.at > sighting.stamp.at { return none }
  db.rooms.get(sighting.room_id)?.name
}
