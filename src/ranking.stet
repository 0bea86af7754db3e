// Ranks the rooms to search for a missing box. Its companions are the other boxes on its load.
import ../share/names_as_read

// A box on a load, and the name of the room that it was left in, if that was recorded.
pub data Traveler { number: Int, left_in: Text? }

// A room to search, and how many of the companions it received.
pub data Lead { room: Text, companions: Size }

pub fn rank(missing: Int, load: [Traveler]) -> List<Lead> {
  // Nobody is sent to a room that received no companion, and each count is right.
  claim every lead in result {
    lead.companions > 0 and lead.companions == received(missing, load, lead.room)
  }

  // No room that received one is left out, and none is listed twice.
  claim every box in load {
    if box.number != missing and box.left_in is some(room) {
      any lead in result { lead.room == room }
    }
  }

  claim every i in 0..result.size {
    every j in 0..i { result[j].room != result[i].room }
  }

  // The room with the most comes first, and ties are in name order.
  claim every i in 1..result.size { may_come_before(result[i - 1], result[i]) }

  leads = tally(missing, load).map((room, companions) => Lead { room, companions })
  leads.sorted_by(lead => (-lead.companions, names_as_read.order_key(lead.room)))
}

fn tally(missing: Int, load: [Traveler]) -> Map<Text, Size> {
  claim is_tally(result, missing, load)

  var counts = Map<Text, Size>()
  for done, box in load {
    invariant is_tally(counts, missing, load[..done])

    if box.number != missing and box.left_in is some(room) { counts.get_or_insert(room, 0) += 1 }
  }

  counts
}

spec fn is_tally(counts: Map<Text, Size>, missing: Int, load: [Traveler]) -> Bool {
  every room: Text {
    counts.get(room) != 0 and (counts.get(room) else 0) == received(missing, load, room)
  }
}

pub spec fn received(missing: Int, load: [Traveler], room: Text) -> Int {
  load.count(box => box.number != missing and box.left_in == room)
}

spec fn may_come_before(first: Lead, second: Lead) -> Bool {
  first.companions > second.companions
    or (first.companions == second.companions and is_in_name_order(first.room, second.room))
}

// If two names sort alike, as Room 01 and Room 1 do, their spelling decides. What can't be seen
// only counts if they read exactly the same.
pub spec fn is_in_name_order(first: Text, second: Text) -> Bool {
  if names_as_read.sort_key(first) != names_as_read.sort_key(second) {
    names_as_read.sort_key(first) < names_as_read.sort_key(second)
  } else if names_as_read.as_it_reads(first) != names_as_read.as_it_reads(second) {
    names_as_read.as_it_reads(first) < names_as_read.as_it_reads(second)
  } else {
    first < second
  }
}
