// "Take them all": a mover ticks a room's boxes to fetch onto a load, in one step.
import server/backend { Tx, User }
import ./fetching
import ./loads
import ./records { BoxNumber, CartName }
import ./state { State }

// A box on the mover's screen. If it has been removed since, only they still know its number.
pub data ShownBox { id: Text, number: BoxNumber }

pub type Onto = open_load(Int) | new_load(CartName)
pub data Skipped { box: ShownBox, reason: Text }

// Every box that was shown and isn't `skipped` has been ticked onto the load.
pub data Haul { load: Int, skipped: List<Skipped> }

export mutation take_all(
  user: User,
  edit db: State,
  edit tx: Tx,
  room_id: Text,
  shown: List<ShownBox>,
  onto: Onto,
) -> Haul {
  load = match onto {
    :open_load(number) => number
    :new_load(cart) => loads.start(user, edit db, edit tx, cart)
  }

  loads.check_is_open(db, user, load)
  var skipped = List<Skipped>()
  for box in shown {
    match why_skipped(db, room_id, box) {
      some(reason) => skipped.push(Skipped { box, reason })
      none => loads.set_aboard(user, edit db, edit tx, box.id, load, true)
    }
  }

  Haul { load, skipped }
}

fn why_skipped(db: State, room_id: Text, shown: ShownBox) -> Text? {
  box = db.boxes.get(shown.id) else return "Box {shown.number} has been removed."
  if loads.why_not_loadable(db, box) is some(reason) { return reason }
  if fetching.as_stray(db, shown.id, box)?.in_room_id == room_id { return none }
  "Box {box.number} is no longer listed under this room."
}
