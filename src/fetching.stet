// The boxes that are known to be in a room that isn't their own, for the crew to bring home.
import server/backend { User }
import ./access
import ./account
import ./fetch_rule
import ./loads
import ./records { Box, BoxNumber, Placing }
import ./roles { Role }
import ./rooms { ListedRoom }
import ./sightings
import ./state { State }

// What places a box in a room: a sighting, a find or a mover's drop-off.
pub type Clue = seen | found | left

fn last_known(db: State, id: Str, box: Box) -> (Clue, Placing)? {
  if sightings.current(db, id, box) is some(sighting) { return (:seen, sighting) }
  if box.current_find() is some(find) { return (:found, find) }
  if box.verdict is :missing(_) { return none }
  (:left, try box.trips.last()?.left)
}

// `obstacle` says why the box can't be ticked onto a load now.
pub data Stray {
  key id: Text,
  number: BoxNumber,
  owner: Text,
  belongs_in: Text,
  is_fragile: Bool,
  is_missing: Bool,
  in_room_id: Text,
  clue: Clue,
  said_by: Text,
  obstacle: Text?,
}

// This is none unless the box is to be fetched.
pub fn as_stray(db: State, id: Str, box: Box) -> Stray? {
  (clue, placing) = try last_known(db, id, box)
  if box.verdict is :found(_) or placing.room_id == box.room_id { return none }
  Stray {
    id,
    number: box.number,
    owner: account.name_of(db, box.owner_id),
    belongs_in: rooms.in_use(db, box.room_id).name,
    is_fragile: box.is_fragile,
    is_missing: box.verdict is :missing(_),
    in_room_id: placing.room_id,
    clue,
    said_by: account.name_of(db, placing.stamp.user_id),
    obstacle: loads.why_not_loadable(db, box),
  }
}

// A room, and the boxes to fetch from it.
pub data Pickup { room: ListedRoom, boxes: List<Stray> }

export query list(user: User, db: State) -> List<Pickup> {
  claim succeeds == (user.role >= Role.mover.rank)
  claim if succeeds { fetch_rule.has_only_strays(db, result) }
  claim if succeeds { fetch_rule.has_every_stray(db, result) }
  claim if succeeds { fetch_rule.has_no_repeats(result) }

  strays = access.all_boxes(db, user).filter_map(((id, box)) => as_stray(db, id, box))
  pickups = rooms.in_name_order(db).map(room => pickup_from(room, strays))
  pickups.filter(pickup => not pickup.boxes.is_empty())
}

fn pickup_from(room: ListedRoom, strays: [Stray]) -> Pickup {
  there = strays.filter(stray => stray.in_room_id == room.id)
  Pickup { room, boxes: there.sorted_by(stray => stray.number) }
}
