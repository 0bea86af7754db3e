// What sending a box's number and a room has to do and leave alone. Only claims use this.
import server/backend { User }
import ./edit_rule { changes_only }
import ./records { Stamp }
import ./roles { Role }
import ./sightings { SightingAnswer }
import ./state { State }

// ## The rule

// What becomes of the box `id`, and what the sender is told.
pub spec fn is_handled(
  before: State,
  after: State,
  user: User,
  sent: Stamp,
  id: Text,
  room_id: Text,
  told: SightingAnswer,
) -> Bool {
  box = before.boxes.row(id) else return false
  is_owner = box.owner_id == user.id
  is_own_room = room_id == box.room_id

  // Staff can't use the form to find out where a colleague's box belongs, or whether it's found.
  may_be_told = is_owner or user.role >= Role.mover.rank
  if not may_be_told and told is not :undisclosed { return false }

  if is_own_room and box.verdict is :found(_) {
    was_seen = before.sightings.row(id) is not none
    identical(after.boxes.row(id), some(box))
      and after.sightings.row(id) is none
      and (not may_be_told or told == if was_seen { :sighting_ended } else { :already_confirmed })
  } else if is_own_room and (is_owner or user.role >= Role.coordinator.rank) {
    after.boxes.row(id)?.verdict == some(:found(sent))
      and changes_only(before, after, id, :verdict)
      and after.sightings.row(id) is none
      and told is :confirmed
  } else {
    identical(after.boxes.row(id), some(box))
      and after.sightings.row(id) is some(sighting)
      and sighting.room_id == room_id
      and sighting.stamp.user_id == sent.user_id
      and (not may_be_told or told == if is_own_room { :seen_in_own_room } else { :seen_astray })
  }
}

// What becomes of every other box.
pub spec fn is_untouched(before: State, after: State, id: Text) -> Bool {
  identical(after.boxes.row(id), before.boxes.row(id))
    and identical(after.sightings.row(id), before.sightings.row(id))
}

// ## The harms
// Each is worded without the rule, and says something that the rule doesn't.

// No load or trip changes, since a search depends on them. The rule says nothing of the loads.
pub spec fn keeps_movers_records(before: State, after: State) -> Bool {
  identical(after.loads, before.loads)
    and every id: Text { after.boxes.row(id)?.trips == before.boxes.row(id)?.trips }
}

// No box is confirmed found, or loses its report, unless it's in its own room. Unlike the rule,
// this also covers a form that's refused.
pub spec fn keeps_verdicts_of_other_rooms(before: State, after: State, room_id: Text) -> Bool {
  every id: Text {
    if before.boxes.row(id) is some(was) and was.room_id != room_id {
      after.boxes.row(id)?.verdict == was.verdict
    }
  }
}

// Once a box is seen in its own room, no earlier sighting is left to send anyone elsewhere. The
// rule says nothing of a sighting's time.
pub spec fn leaves_no_earlier_sighting(
  before: State,
  after: State,
  sent: Stamp,
  number: Int,
  room_id: Text,
) -> Bool {
  every id: Text {
    if before.boxes.row(id) is some(was)
        and was.number == number
        and was.room_id == room_id
        and after.sightings.row(id) is some(left) {
      left.room_id == room_id and left.stamp.user_id == sent.user_id and left.stamp.at >= sent.at
    }
  }
}
