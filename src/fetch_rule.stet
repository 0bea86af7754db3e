// What "To fetch" has to list and "Take them all" has to take, said in terms of the saved rows.
// Only claims use this.
import ./fetching { Pickup }
import ./hauls { ShownBox, Skipped }
import ./records { Box }
import ./state { State }

pub spec fn is_to_fetch(db: State, box_id: Text, room_id: Text) -> Bool {
  db.boxes.row(box_id) is some(box)
    and box.verdict is not :found(_)
    and last_known_room(db, box_id, box) == room_id
    and room_id != box.room_id
}

spec fn last_known_room(db: State, box_id: Text, box: Box) -> Text? {
  if db.sightings.row(box_id) is some(sighting)
      and db.rooms.row(sighting.room_id) is not none
      and (box.trips.is_empty() or box.trips[box.trips.size - 1].loaded.at <= sighting.stamp.at) {
    return sighting.room_id
  }

  match box.verdict {
    :elsewhere(find) if box.ticks_since_verdict == 0 => find.room_id
    :missing(_) => none
    else => box.trips.last()?.left?.room_id
  }
}

// Nobody is sent for a box that's found or at home, or to the wrong room for it.
pub spec fn has_only_strays(db: State, shown: [Pickup]) -> Bool {
  every pickup in shown {
    db.rooms.row(pickup.room.id)?.name == pickup.room.name
      and every stray in pickup.boxes { is_to_fetch(db, stray.id, pickup.room.id) }
  }
}

// No box is left behind. The store's rules keep the room of a find or a drop-off from being
// removed.
pub spec fn has_every_stray(db: State, shown: [Pickup]) -> Bool {
  every (room_id, _) in db.rooms.entries() {
    every (box_id, _) in db.boxes.entries() {
      if is_to_fetch(db, box_id, room_id) {
        any pickup in shown {
          pickup.room.id == room_id and any stray in pickup.boxes { stray.id == box_id }
        }
      }
    }
  }
}

pub spec fn has_no_repeats(shown: [Pickup]) -> Bool {
  shown.all_distinct(pickup => pickup.room.id)
    and every pickup in shown { pickup.boxes.all_distinct(stray => stray.id) }
}

// Only a box's latest load can be open.
pub spec fn may_take(db: State, box_id: Text, room_id: Text) -> Bool {
  is_to_fetch(db, box_id, room_id)
    and if db.boxes.row(box_id)?.trips.last() is some(trip) { db.is_closed(trip.load) }
}

// Each box that was shown and may be taken gets one tick, and no other box changes.
pub spec fn takes_just_those(
  before: State,
  after: State,
  room_id: Text,
  shown: [ShownBox],
  load: Int,
) -> Bool {
  every id: Text {
    if may_take(before, id, room_id) and any box in shown { box.id == id } {
      (before.boxes.row(id), after.boxes.row(id)) is (some(was), some(now))
        and is_ticked(was, now, load)
    } else {
      identical(after.boxes.row(id), before.boxes.row(id))
    }
  }
}

spec fn is_ticked(was: Box, now: Box, load: Int) -> Bool {
  Box { trips, searched, ticks_since_verdict, .. } = now
  trip = trips.last() else return false
  now == Box { ..was, trips, searched, ticks_since_verdict }
    and trips == was.trips + [trip]
    and trip.load == load
    and trip.left is none
    and ticks_since_verdict == was.ticks_since_verdict + 1
    and searched.all(it => it.load != load)
}

// No mover believes that they have a box that wasn't ticked.
pub spec fn tells_of_the_rest(
  before: State,
  room_id: Text,
  shown: [ShownBox],
  skipped: [Skipped],
) -> Bool {
  every box in shown {
    may_take(before, box.id, room_id) or any other in skipped { other.box == box }
  }
}
