// What movers do: start a load, tick boxes onto it, record where each was left, and close it.
import calls { Seen }
import server/backend { Tx, User }
import ./access
import ./edit_rule { changes_only }
import ./records { Box, BoxNumber, CartName, Load, Placing, Trip }
import ./roles { Role }
import ./rooms
import ./sightings
import ./state { State, stamp }

// The room that's recorded for a box on a load, if there is one.
pub data Drop { load: Int, box_id: Text, room_id: Text? }

// What a mover agrees to when they close a load.
pub data Closing { load: Int, unrecorded: List<BoxNumber> }

export mutation start(user: User, edit db: State, edit tx: Tx, cart: CartName) -> Int {
  access.check_is_crew(user)
  number = db.loads.size() + 1
  db.loads.insert(number, Load { cart, started: stamp(tx) })
  number
}

// This takes the tick's new value, so two movers who tick the same box don't cancel each other.
export mutation set_aboard(
  user: User,
  edit db: State,
  edit tx: Tx,
  box_id: Text,
  load: Int,
  is_aboard: Bool,
) {
  // The store's rules would hold if every tick were refused, so this says which mustn't be.
  spec is_free = (old db).boxes.row(box_id) is some(saved)
    and saved.verdict is not :found(_)
    and every trip in saved.trips { (old db).is_closed(trip.load) }
  claim if is_free and user.role >= Role.mover.rank and (old db).is_open(load) { succeeds }
  claim if succeeds and is_aboard {
    db.boxes.row(box_id) is some(saved) and saved.trips.last()?.load == load
  }

  claim if succeeds { changes_only(old db, db, box_id, :trip(load)) }

  check_is_open(db, user, load)
  var box = access.box_to_see(db, user, box_id)
  if is_aboard == (box.trips.last()?.load == load) { return }
  if is_aboard {
    if why_not_loadable(db, box) is some(reason) { fail calls.invalid(reason) }
    box.trips.push(Trip { load, loaded: stamp(tx) })
    box.ticks_since_verdict += 1
    box.searched.retain(it => it.load != load)  // It may have been on this load and unticked.
    sightings.end_by_tick(edit db, box_id, tx.now)
  } else {
    if box.trips.last()?.left is not none {
      fail calls.invalid("Box {box.number} has been left in a room. Undo that first.")
    }

    _ = box.trips.pop()
    if box.ticks_since_verdict > 0 { box.ticks_since_verdict -= 1 }  // Else it came before.
  }

  db.boxes.put(box_id, box)
}

pub fn check_is_open(db: State, user: User, load: Int) {
  if access.load(db, user, load).closed is not none {
    fail calls.invalid("Load {load} has been closed, so its boxes can't change.")
  }
}

// Why a box can't be ticked onto another load, or none if it can.
pub fn why_not_loadable(db: State, box: Box) -> Text? {
  if box.trips.last() is some(trip) and not db.is_closed(trip.load) {
    return "Box {box.number} is already on load {trip.load}, which is still open."
  }

  if box.verdict is :found(_) { "Box {box.number} has been confirmed found." } else { none }
}

// This works on a closed load too, since a mover may remember a room later. None takes it back.
export mutation record_room(
  user: User,
  edit db: State,
  edit tx: Tx,
  seen: Seen<Drop>,
  room_id: Text?,
) {
  // The room that the mover gave is the one that a search will count.
  claim if succeeds {
    db.boxes.row(seen.value.box_id) is some(saved)
      and saved.trip_on(seen.value.load)?.left?.room_id == room_id
  }

  claim if succeeds {
    changes_only(old db, db, seen.value.box_id, :drop(seen.value.load))
  }

  Drop { load, box_id, .. } = seen.value
  access.check_is_crew(user)
  var box = access.box_to_see(db, user, box_id)
  at = box.trips.find_where(trip => trip.load == load)
    else fail calls.invalid("Box {box.number} isn't on load {load}.")
  seen.check_unchanged(
    Drop { load, box_id, room_id: box.trips[at].left?.room_id },
    message: "Someone else has just changed where box {box.number} was left.",
  )

  if room_id is some(id) { rooms.check_exists(db, id) }
  box.trips[at].left = room_id.map(id => Placing { room_id: id, stamp: stamp(tx) })
  db.boxes.put(box_id, box)
}

// A load can close with boxes that have no room, since a guess would mislead whoever searches.
export mutation close(user: User, edit db: State, edit tx: Tx, seen: Seen<Closing>) {
  number = seen.value.load
  load = access.load(db, user, number)
  if load.closed is not none { return }
  seen.check_unchanged(
    closing(number, access.boxes_on(db, user, number)),
    message: "Someone else has just changed this load. Check it before you close it.",
  )

  db.loads.put(number, Load { ..load, closed: stamp(tx) })
}

pub fn closing(load: Int, aboard: [(Text, Box)]) -> Closing {
  unrecorded = aboard.filter(((_, box)) => box.trip_on(load)?.left is none)
  Closing { load, unrecorded: unrecorded.map(((_, box)) => box.number).sorted() }
}
