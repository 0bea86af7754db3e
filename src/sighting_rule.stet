// What sending a box's number and a room has to do and leave alone. Only claims use this.
import server/backend { User }
import ./edit_rule { changes_only }
import ./records { Box, Stamp }
import ./roles { Role }
import ./sightings { Outcome }
import ./state { State }

// What becomes of the box `id`, and what the sender is told.
pub spec fn is_handled(
  before: State,
  after: State,
  user: User,
  sent: Stamp,
  id: Text,
  room_id: Text,
  told: Outcome,
) -> Bool {
  box = before.boxes.row(id) else return false
  is_owner = box.owner_id == user.id
  is_own_room = room_id == box.room_id
  may_be_told = is_owner or user.role >= Role.mover.rank
  if is_own_room and box.verdict is :found(_) {
    was_seen = before.sightings.row(id) is not none
    identical(after.boxes.row(id), some(box))
      and after.sightings.row(id) is none
      and (not may_be_told or told == if was_seen { :sighting_ended } else { :already_confirmed })
  } else if is_own_room and (is_owner or user.role >= Role.coordinator.rank) {
    after.boxes.row(id)?.verdict == some(:found(sent))
      and changes_only(before, after, id, :verdict)
      and after.sightings.row(id) is none
      and told is :confirmed
  } else {
    identical(after.boxes.row(id), some(box))
      and after.sightings.row(id) is some(sighting)
      and sighting.room_id == room_id
      and sighting.stamp.user_id == sent.user_id
      and (not may_be_told or told == if is_own_room { :seen_in_own_room } else { :seen_astray })
  }
}

pub spec fn is_untouched(before: State, after: State, id: Text) -> Bool {
  identical(after.boxes.row(id), before.boxes.row(id))
    and identical(after.sightings.row(id), before.sightings.row(id))
}

pub spec fn keeps_movers_records(before: State, after: State) -> Bool {
  identical(after.loads, before.loads)
    and every id: Text { after.boxes.row(id)?.trips == before.boxes.row(id)?.trips }
}
