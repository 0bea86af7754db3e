// The boxes that are known to be in a room that isn't their own, for the crew to bring home.
import server/backend { User }
import ./access
import ./account
import ./fetch_rule
import ./loads
import ./records { Box, BoxNumber, Placing }
import ./roles { Role }
import ./rooms { ListedRoom }
import ./sightings
import ./state { State }

// What places a box in a room: a sighting, a find or a mover's drop-off.
pub type Clue = seen | found | left

fn last_known(db: State, id: Str, box: Box) -> (Clue, Placing)? {
  if sightings.current(db, id, box) is some(sighting) { return (:seen, sighting) }
  if box.current_find() is some(find) { return (:found, find) }
  if box.verdict is :missing(_) { return none }
  (:left, try box.trips.last()?.left)
}

// `obstacle` says why the box can't be ticked onto a load now.
pub data Stray {
  key id: Text,
  number: BoxNumber,
  owner: Text,
  belongs_in: Text,
  is_fragile: Bool,
  is_missing: Bool,
  in_room_id: Text,
  clue: Clue,
  said_by: Text,
  obstacle: Text?,
}

// This is none unless the box is to be fetched.
pub fn as_stray(db: State, id: Str, box: Box) -> Stray? {
  claim if result is some(stray) { stray.id == id }
  claim if identical(db.boxes.row(id), some(box)) {
    every room_id: Text {
      fetch_rule.is_to_fetch(db, id, room_id) == (result?.in_room_id == room_id)
    }
  }

  (clue, placing) = try last_known(db, id, box)
  if box.verdict is :found(_) or placing.room_id == box.room_id { return none }
  Stray {
    id,
    number: box.number,
    owner: account.name_of(db, box.owner_id),
    belongs_in: rooms.in_use(db, box.room_id).name,
    is_fragile: box.is_fragile,
    is_missing: box.verdict is :missing(_),
    in_room_id: placing.room_id,
    clue,
    said_by: account.name_of(db, placing.stamp.user_id),
    obstacle: loads.why_not_loadable(db, box),
  }
}

// A room, and the boxes to fetch from it.
pub data Pickup { room: ListedRoom, boxes: List<Stray> }

export query list(user: User, db: State) -> List<Pickup> {
  claim succeeds == (user.role >= Role.mover.rank)
  claim if succeeds { fetch_rule.has_only_strays(db, result) }
  claim if succeeds { fetch_rule.has_every_stray(db, result) }
  claim if succeeds { fetch_rule.has_no_repeats(result) }

  strays = all_strays(db, user)
  pickups = rooms.in_name_order(db).map(room => pickup_from(room, strays))

  // Each room has a pickup.
  prove every (id, _) in db.rooms.entries() {
    any pickup in pickups { pickup.room.id == id }
  }

  pickups.filter(pickup => not pickup.boxes.is_empty())
}

fn all_strays(db: State, user: User) -> List<Stray> {
  claim if succeeds {
    every stray in result { fetch_rule.is_to_fetch(db, stray.id, stray.in_room_id) }
  }

  claim if succeeds {
    every (id, _) in db.boxes.entries() {
      every room_id: Text {
        if fetch_rule.is_to_fetch(db, id, room_id) {
          any stray in result { stray.id == id and stray.in_room_id == room_id }
        }
      }
    }
  }

  claim if succeeds { result.all_distinct(stray => stray.id) }

  saved = access.all_boxes(db, user)
  prove saved.all_distinct(row => row.0)
  saved.filter_map(((id, box)) => as_stray(db, id, box))
}

fn pickup_from(room: ListedRoom, strays: [Stray]) -> Pickup {
  claim result.room == room
  claim every stray in result.boxes { strays.has(stray) and stray.in_room_id == room.id }
  claim every stray in strays { stray.in_room_id != room.id or result.boxes.has(stray) }
  claim if strays.all_distinct(stray => stray.id) { result.boxes.all_distinct(stray => stray.id) }

  there = strays.filter(stray => stray.in_room_id == room.id)
  Pickup { room, boxes: there.sorted_by(stray => stray.number) }
}
