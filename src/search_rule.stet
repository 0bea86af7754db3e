// The brief's ranking, said in terms of the saved boxes and rooms. Only claims use this.
import ./ranking
import ./records { Box }
import ./searches { RoomToSearch, Search }
import ./state { State }

// A box has a search just when it's missing and has been on a load, and the latest load counts.
pub spec fn is_search_for(db: State, box: Box, shown: Search?) -> Bool {
  opaque
  if box.verdict is not :missing(_) or box.trips.is_empty() { return shown is none }
  load = box.trips[box.trips.size - 1].load
  shown is some(search) and search.load == load and is_ranking(db, box, load, search.rooms)
}

pub spec fn is_ranking(db: State, box: Box, load: Int, leads: [RoomToSearch]) -> Bool {
  // Each is a saved room, under its own name, that received just that many companions.
  are_true = every lead in leads {
    db.rooms.row(lead.room.id)?.name == lead.room.name
      and lead.companions > 0
      and lead.companions == received(db, box, load, lead.room.id)
  }

  // Nobody gives up a search with a room untried, or tries one twice.
  are_all = every room_id: Text {
    if received(db, box, load, room_id) > 0 {
      any lead in leads { lead.room.id == room_id }
    }
  }

  are_distinct = every i in 0..leads.size {
    every j in 0..i { leads[j].room.id != leads[i].room.id }
  }

  are_in_order = every i in 1..leads.size { may_come_before(leads[i - 1], leads[i]) }
  are_true and are_all and are_distinct and are_in_order
}

// How many of all the other saved boxes were left in this room from this load.
pub spec fn received(db: State, box: Box, load: Int, room_id: Text) -> Int {
  db.boxes.entries().count(((_, other)) => {
    other.number != box.number and other.trip_on(load)?.left?.room_id == room_id
  })
}

spec fn may_come_before(first: RoomToSearch, second: RoomToSearch) -> Bool {
  first.companions > second.companions
    or (first.companions == second.companions
      and ranking.is_in_name_order(first.room.name, second.room.name))
}
