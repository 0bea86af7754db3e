// What the crew see of the loads.
import server/backend { User }
import ./access
import ./account
import ./boxes { ListedBox }
import ./loads { Closing, Drop }
import ./records { Box, Load }
import ./roles { Role }
import ./rooms { ListedRoom }
import ./state { State }

pub data ListedLoad {
  key number: Int,
  cart: Text,
  mover: Text,
  started_at: Moment,
  is_open: Bool,
  box_count: Int,
  left_count: Int,
}

fn ListedLoad.new(db: State, number: Int, load: Load, aboard: [(Text, Box)]) -> ListedLoad {
  ListedLoad {
    number,
    cart: load.cart,
    mover: account.name_of(db, load.started.user_id),
    started_at: load.started.at,
    is_open: load.closed is none,
    box_count: aboard.size,
    left_count: aboard.count(((_, box)) => box.trip_on(number)?.left is not none),
  }
}

// The newest come first. One that was closed with nothing on it is left out.
export query list(user: User, db: State) -> List<ListedLoad> {
  claim succeeds == (user.role >= Role.mover.rank)

  listed = access.all_loads(db, user).map(((number, load)) => {
    ListedLoad(db, number, load, access.boxes_on(db, user, number))
  })

  listed.filter(load => load.is_open or load.box_count > 0).reversed()
}

// A box on one load, which may not be its latest.
pub data Rider { box: ListedBox, drop: Drop, left_in: ListedRoom? }

fn Rider.new(db: State, load: Int, box_id: Str, box: Box) -> Rider {
  room_id = box.trip_on(load)?.left?.room_id
  Rider {
    box: ListedBox(db, box_id, box),
    drop: Drop { load, box_id, room_id },
    left_in: room_id.map(id => rooms.in_use(db, id)),
  }
}

pub data LoadSheet { load: ListedLoad, riders: List<Rider>, closing: Closing }

export query get(user: User, db: State, number: Int) -> LoadSheet {
  claim succeeds == (user.role >= Role.mover.rank and db.loads.row(number) is not none)

  (load, aboard) = (access.load(db, user, number), access.boxes_on(db, user, number))
  riders = aboard.map(((id, box)) => Rider(db, number, id, box))
  LoadSheet {
    load: ListedLoad(db, number, load, aboard),
    riders: riders.sorted_by(rider => rider.box.number),
    closing: loads.closing(number, aboard),
  }
}

// `obstacle` says why the box can't be ticked onto another load.
pub data Candidate { box: ListedBox, obstacle: Text? }

export query candidates(user: User, db: State) -> List<Candidate> {
  claim succeeds == (user.role >= Role.mover.rank)

  unsorted = access.all_boxes(db, user).map(((id, box)) => {
    Candidate { box: ListedBox(db, id, box), obstacle: loads.why_not_loadable(db, box) }
  })

  unsorted.sorted_by(candidate => candidate.box.number)
}
