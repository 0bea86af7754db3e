// "Take them all": a mover ticks a room's boxes to fetch onto a load, in one step.
import server/backend { Tx, User }
import ./fetch_rule { may_take, takes_just_those, tells_of_the_rest }
import ./fetching
import ./loads
import ./records { BoxNumber, CartName }
import ./roles { Role }
import ./state { State }

// A box on the mover's screen. If it has been removed since, only they still know its number.
pub data ShownBox { id: Text, number: BoxNumber }

pub type Onto = open_load(Int) | new_load(CartName)
pub data Skipped { box: ShownBox, reason: Text }

// Every box that was shown and isn't `skipped` has been ticked onto the load.
pub data Haul { load: Int, skipped: List<Skipped> }

export mutation take_all(
  user: User,
  edit db: State,
  edit tx: Tx,
  room_id: Text,
  shown: List<ShownBox>,
  onto: Onto,
) -> Haul {
  spec is_open = match onto {
    :open_load(number) => (old db).is_open(number)
    :new_load(_) => true
  }

  claim succeeds == (user.role >= Role.mover.rank and is_open)
  claim if succeeds and onto is :open_load(number) { result.load == number }
  claim if succeeds { takes_just_those(old db, db, room_id, shown, result.load) }
  claim if succeeds { tells_of_the_rest(old db, room_id, shown, result.skipped) }

  load = match onto {
    :open_load(number) => number
    :new_load(cart) => loads.start(user, edit db, edit tx, cart)
  }

  loads.check_is_open(db, user, load)
  Haul { load, skipped: tick_each(user, edit db, edit tx, room_id, shown, load) }
}

fn tick_each(
  user: User,
  edit db: State,
  edit tx: Tx,
  room_id: Text,
  shown: [ShownBox],
  load: Int,
) -> List<Skipped> {
  proved require user.role >= Role.mover.rank and db.is_open(load)
  claim succeeds and takes_just_those(old db, db, room_id, shown, load)
  claim succeeds and tells_of_the_rest(old db, room_id, shown, result)
  claim only_ends_sightings(old db, db)

  var skipped = List<Skipped>()
  for done, box in shown {
    invariant takes_just_those(old db, db, room_id, shown[..done], load)
    invariant tells_of_the_rest(old db, room_id, shown[..done], skipped)
    invariant only_ends_sightings(old db, db)

    match why_skipped(db, room_id, box) {
      some(reason) => skipped.push(Skipped { box, reason })
      none => loads.set_aboard(user, edit db, edit tx, box.id, load, true)
    }
  }

  skipped
}

// Apart from its boxes, all that the office may lose is the sightings of those that were ticked.
spec fn only_ends_sightings(before: State, after: State) -> Bool {
  identical(after.names, before.names)
    and identical(after.rooms, before.rooms)
    and identical(after.contents, before.contents)
    and identical(after.loads, before.loads)
    and every id: Text {
      identical(after.sightings.row(id), before.sightings.row(id))
        or (after.sightings.row(id) is none
          and not identical(after.boxes.row(id), before.boxes.row(id)))
    }
}

fn why_skipped(db: State, room_id: Text, shown: ShownBox) -> Text? {
  claim (result is none) == may_take(db, shown.id, room_id)

  box = db.boxes.get(shown.id) else return "Box {shown.number} has been removed."
  if loads.why_not_loadable(db, box) is some(reason) { return reason }
  if fetching.as_stray(db, shown.id, box)?.in_room_id == room_id { return none }
  "Box {box.number} is no longer listed under this room."
}
