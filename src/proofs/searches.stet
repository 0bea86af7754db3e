// The ranking counts companions by the name of their room. These lemmas carry its claims over to
// the saved boxes, which refer to a room by its id.
part of searches

// Counting by name misses no companion, and adds none if no other room has that name.
proof fn counts_agree(
  db: State,
  box: Box,
  load: Int,
  travelers: [Traveler],
  room_id: Text,
  name: Text,
) {
  require is_permutation(travelers, access.saved_travelers(db, load))
  require db.rooms.row(room_id)?.name == name
  claim if search_rule.received(db, box, load, room_id) > 0 {
    ranking.received(box.number, travelers, name) > 0
  }

  claim if rooms.is_only_one_named(db, room_id, name) {
    search_rule.received(db, box, load, room_id) == ranking.received(box.number, travelers, name)
  }

  counts_of_rows_agree(db, db.boxes.entries(), box.number, load, room_id, name)
}

// The same for any list of boxes, by induction.
proof fn counts_of_rows_agree(
  db: State,
  rows: [(Text, Box)],
  missing: Int,
  load: Int,
  room_id: Text,
  name: Text,
) {
  require db.rooms.row(room_id)?.name == name

  spec by_id = rows.count(
    ((_, other)) => other.number != missing and other.trip_on(load)?.left?.room_id == room_id
  )
  spec by_name = ranking.received(
    missing,
    rows
      .filter(((_, box)) => box.was_on(load))
      .map(((_, box)) => access.as_traveler(db, load, box)),
    name,
  )
  claim by_id <= by_name and if rooms.is_only_one_named(db, room_id, name) { by_id == by_name }

  if rows.size > 0 {
    counts_of_rows_agree(db, rows[..rows.size - 1], missing, load, room_id, name)
  }
}

spec fn describes(db: State, shown: RoomToSearch, lead: Lead) -> Bool {
  shown.companions == lead.companions and every id: Text {
    if db.rooms.row(id)?.name == lead.room { shown.room.id == id and shown.room.name == lead.room }
  }
}

// A lead's name came from a saved room, which is therefore the one that's shown.
proof fn lead_is_true(
  db: State,
  box: Box,
  load: Int,
  travelers: [Traveler],
  lead: Lead,
  shown: RoomToSearch,
) {
  require is_permutation(travelers, access.saved_travelers(db, load))
  require 0 < lead.companions
    and lead.companions == ranking.received(box.number, travelers, lead.room)
  require describes(db, shown, lead)
  claim shown.room.name == lead.room and db.rooms.row(shown.room.id)?.name == lead.room
  claim shown.companions == search_rule.received(db, box, load, shown.room.id)

  prove any other in travelers { other.left_in == lead.room }

  counts_agree(db, box, load, travelers, shown.room.id, lead.room)
}

proof fn ranks_the_saved_boxes(
  db: State,
  box: Box,
  load: Int,
  travelers: [Traveler],
  leads: [Lead],
  shown: [RoomToSearch],
) {
  require is_permutation(travelers, access.saved_travelers(db, load))
  require every (_, other) in db.boxes.entries() {
    if other.trip_on(load)?.left is some(left) { db.rooms.row(left.room_id) is not none }
  }

  require identical(leads, ranking.rank(box.number, travelers))
  require shown.size == leads.size, every i in 0..leads.size { describes(db, shown[i], leads[i]) }
  claim search_rule.is_ranking(db, box, load, shown)

  prove every i in 0..shown.size {
    shown[i].room.name == leads[i].room
      and db.rooms.row(shown[i].room.id)?.name == leads[i].room
      and shown[i].companions == leads[i].companions
      and shown[i].companions > 0
      and shown[i].companions == search_rule.received(db, box, load, shown[i].room.id)
  } by {
    lead_is_true(db, box, load, travelers, leads[i], shown[i])
  }

  prove every room_id: Text {
    if search_rule.received(db, box, load, room_id) > 0 {
      any lead in shown { lead.room.id == room_id }
    }
  } by {
    if db.rooms.row(room_id) is some(room) {
      counts_agree(db, box, load, travelers, room_id, room.name)
      prove any other in travelers { other.number != box.number and other.left_in == room.name }
    }
  }
}
