// Looking for a missing box, in the rooms that received the others from its latest load.
part proofs/searches

import calls
import server/backend { User }
import ./access
import ./account
import ./boxes { ListedBox }
import ./edit_rule { changes_only }
import ./ranking { Lead, Traveler }
import ./records { Box, SearchedRoom }
import ./roles { Role }
import ./rooms { ListedRoom }
import ./search_rule
import ./state { State }

// `numbers` are those of the companions that were left there.
pub data RoomToSearch { room: ListedRoom, companions: Int, numbers: List<Int>, searched_by: Text? }

// `companions` includes those that have no room recorded.
pub data Search { load: Int, companions: Int, rooms: List<RoomToSearch> }

// This is none unless the box is missing and has been on a load.
pub fn search_for(db: State, box: Box) -> Search? {
  claim search_rule.is_search_for(db, box, result)

  if box.verdict is not :missing(_) { return none }
  load = try box.trips.last()?.load
  travelers = access.travelers(db, load)
  leads = ranking.rank(box.number, travelers)
  shown = leads.map(lead => describe(db, box, load, travelers, lead))
  proof ranks_the_saved_boxes(db, box, load, travelers, leads, shown)
  Search { load, companions: travelers.count(other => other.number != box.number), rooms: shown }
}

fn describe(db: State, box: Box, load: Int, travelers: [Traveler], lead: Lead) -> RoomToSearch {
  claim describes(db, result, lead)

  room = rooms.named(db, lead.room) else panic("a lead's room has received a box")
  left_there = travelers.filter(other => other.number != box.number and other.left_in == lead.room)
  searched = box.searched.first_where(it => it.load == load and it.room_id == room.id)
  RoomToSearch {
    room,
    companions: lead.companions,
    numbers: left_there.map(other => other.number).sorted(),
    searched_by: searched.map(it => account.name_of(db, it.user_id)),
  }
}

pub data MissingBox { box: ListedBox, reported_at: Moment, search: Search? }

fn MissingBox.new(db: State, id: Str, box: Box) -> MissingBox {
  claim result.box.id == id and search_rule.is_search_for(db, box, result.search)

  :missing(report) = box.verdict else panic("only missing boxes are listed")
  MissingBox { box: ListedBox(db, id, box), reported_at: report.at, search: search_for(db, box) }
}

// The box that has been missing the longest comes first.
export query missing(user: User, db: State) -> List<MissingBox> {
  claim succeeds == (user.role >= Role.mover.rank)

  // The crew are shown the same ranking as the owner, for each missing box and no others.
  claim if succeeds {
    every shown in result {
      db.boxes.row(shown.box.id) is some(saved)
        and saved.verdict is :missing(_)
        and search_rule.is_search_for(db, saved, shown.search)
    }
  }

  claim if succeeds {
    every (id, saved) in db.boxes.entries() {
      if saved.verdict is :missing(_) {
        any shown in result { shown.box.id == id }
      }
    }
  }

  reported = access.all_boxes(db, user).filter(((_, box)) => box.verdict is :missing(_))
  reported.map(((id, box)) => MissingBox(db, id, box)).sorted_by(report => report.reported_at)
}

// One room in the search for one box.
pub data Spot { box_id: Text, load: Int, room_id: Text }

// Ticks a room off, so that the others who are looking can skip it.
export mutation set_searched(user: User, edit db: State, spot: Spot, is_searched: Bool) {
  claim if succeeds { changes_only(old db, db, spot.box_id, :searched) }

  Spot { box_id, load, room_id } = spot
  var box = access.box_to_see(db, user, box_id)
  if box.verdict is not :missing(_) { fail calls.invalid("Box {box.number} isn't missing now.") }
  if box.trips.last()?.load != load {
    fail calls.invalid(
      "Box {box.number} has been on another load since, so its rooms have changed."
    )
  }

  rooms.check_exists(db, room_id)
  box.searched.retain(it => it.load != load or it.room_id != room_id)
  if is_searched {
    box.searched.push(SearchedRoom { load, room_id, user_id: user.id })
  }

  db.boxes.put(box_id, box)
}
