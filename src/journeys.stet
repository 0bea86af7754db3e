// What has happened to a box, told from its record.
import ./account
import ./records { Box, Stamp }
import ./rooms
import ./state { State }

pub data Step { what: Text, who: Text, at: Moment }

fn Step.new(db: State, what: Str, stamp: Stamp) -> Step {
  Step { what, who: account.name_of(db, stamp.user_id), at: stamp.at }
}

// The trips stay in the order that they were made, since a mover may record a room much later.
pub fn journey_of(db: State, box_id: Str, box: Box) -> List<Step> {
  var steps: List<Step> = [Step(db, "Packed", Stamp { user_id: box.owner_id, at: box.packed_at })]
  for trip in box.trips {
    steps.push(Step(db, "Ticked onto load {trip.load}", trip.loaded))
    if trip.left is some(left) {
      steps.push(Step(db, "Left in {rooms.in_use(db, left.room_id).name}", left.stamp))
    }
  }

  if box.verdict is :missing(stamp) { fit_in(edit steps, Step(db, "Reported missing", stamp)) }
  if box.verdict is :found(stamp) { fit_in(edit steps, Step(db, "Confirmed found", stamp)) }
  if box.verdict is :elsewhere(find) {
    fit_in(edit steps, Step(db, "Found in {rooms.in_use(db, find.room_id).name}", find.stamp))
  }

  if db.sightings.get(box_id) is some(sighting) and db.rooms.get(sighting.room_id) is some(room) {
    fit_in(edit steps, Step(db, "Seen in {room.name}", sighting.stamp))
  }

  steps
}

// Puts a step after all those that were recorded before it.
fn fit_in(edit steps: List<Step>, take step: Step) {
  // If the clock has been put back, there may be none. Packing still comes first.
  previous = steps.find_last_where(other => other.at <= step.at) else 0
  steps.insert(previous + 1, step)
}
