// The coordinator's view of the move, room by room.
import server/backend { Staff }
import ./access
import ./boxes { BoxRow }
import ./rooms { ListedRoom }
import ./state { State }

// `boxes` are those that belong in the room, wherever they are now.
pub data RoomProgress { room: ListedRoom, boxes: List<BoxRow>, is_complete: Bool }

export query by_room(coordinator: Staff, db: State) -> List<RoomProgress> {
  claim succeeds and every shown in result { shown.is_complete == is_done(db, shown.room.id) }

  // A room that was left out would make the move look finished.
  claim succeeds and every (id, _) in db.rooms.entries() {
    any shown in result { shown.room.id == id }
  }

  rooms.in_name_order(db).map(room => progress_of(coordinator, db, room))
}

export query of_room(coordinator: Staff, db: State, id: Text) -> RoomProgress {
  claim if succeeds {
    result.room.id == id and result.is_complete == is_done(db, id)
  }

  progress_of(coordinator, db, rooms.find(db, id))
}

fn progress_of(coordinator: Staff, db: State, room: ListedRoom) -> RoomProgress {
  claim result.room == room and result.is_complete == is_done(db, room.id)

  belonging = access.boxes_for_room(db, coordinator, room.id)
  rows = belonging.map(((id, box)) => BoxRow(db, id, box))
  RoomProgress {
    room,
    boxes: rows.sorted_by(row => row.box.number),
    is_complete: is_complete(db, room.id),
  }
}

fn is_complete(db: State, room_id: Text) -> Bool {
  claim result == is_done(db, room_id)

  belonging = db.boxes.all_with_key(it => it.room, room_id).values()
  not belonging.is_empty() and belonging.all(box => box.verdict is :found(_))
}

// Nobody is told that a room is done while one of its boxes is still unaccounted for.
pub spec fn is_done(db: State, room_id: Text) -> Bool {
  all_are_found = every id: Text {
    if db.boxes.row(id) is some(box) and box.room_id == room_id { box.verdict is :found(_) }
  }

  all_are_found and any id: Text { db.boxes.row(id)?.room_id == room_id }
}
