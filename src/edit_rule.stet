// The store's rules say who may change a box, and would let them wipe much of its record. So each
// mutation that edits a box also claims what it leaves alone. Only claims use this.
import ./records { Box }
import ./state { State }

pub type Part = label | verdict | searched | trip(load: Int) | drop(load: Int)

pub spec fn changes_only(before: State, after: State, box_id: Text, part: Part) -> Bool {
  others_stay = every id: Text {
    id == box_id or identical(after.boxes.row(id), before.boxes.row(id))
  }

  (some(was), some(now)) = (before.boxes.row(box_id), after.boxes.row(box_id)) else return false
  others_stay and is_same_apart_from(part, was, now)
}

spec fn is_same_apart_from(part: Part, was: Box, now: Box) -> Bool {
  Box { number, room_id, is_fragile, trips, verdict, searched, ticks_since_verdict, .. } = now
  match part {
    :label => now == Box { ..was, number, room_id, is_fragile }
    :verdict => now == Box { ..was, verdict, searched: [], ticks_since_verdict: 0 }
    :searched => now == Box { ..was, searched }
    :trip(load) => now == Box { ..was, trips, searched, ticks_since_verdict }
      and has_same_other_trips(load, was, now)
    :drop(load) => now == Box { ..was, trips } and has_same_other_trips(load, was, now)
  }
}

spec fn has_same_other_trips(load: Int, was: Box, now: Box) -> Bool {
  every other: Int { other == load or now.trip_on(other) == was.trip_on(other) }
}
