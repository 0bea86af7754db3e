// Ranks the rooms for box 0, on a load where box N was left in `rooms[N]`.
fn ranked(rooms: List<Text?>) -> List<Text> {
  load = List.filled_by(rooms.size, number => Traveler { number, left_in: rooms[number] })
  rank(0, load).map(lead => "{lead.room}: {lead.companions}")
}

test "the room with the most companions comes first, whatever its name" {
  expect ranked([none, "Den", "Studio", "Lab", "Studio", "Lab", "Studio"])
    == ["Studio: 3", "Lab: 2", "Den: 1"]
}

test "ties are in a person's name order" {
  expect ranked([none, "Room 10", "Zoo", "Room 2", "Étage", "atrium"])
    == ["atrium: 1", "Étage: 1", "Room 2: 1", "Room 10: 1", "Zoo: 1"]
}

test "what doesn't show in a name doesn't move it" {
  expect ranked([none, "Room  9", "Room 2", "\u{200b}Atrium"])
    == ["\u{200b}Atrium: 1", "Room 2: 1", "Room  9: 1"]
}

test "a box isn't its own companion" {
  expect ranked(["Studio", "Studio", "Den"]) == ["Den: 1", "Studio: 1"]
  expect ranked(["Studio"]).is_empty()
}

test "a companion with no room recorded leads nowhere" {
  expect ranked([none, none, "Den"]) == ["Den: 1"]
  expect ranked([]).is_empty()
}

// These are in name order.
type Place = attic | den | lab | studio

test "the ranking matches one that tries each count from the highest down" (
  companions: List<Place?>,
) {
  var expected = List<Text>()
  for count in reverse 1..=companions.size {
    for place in Place.all {
      if companions.count(it => it == place) == count { expected.push("{place.name}: {count}") }
    }
  }

  var rooms: List<Text?> = ["lab"]
  for place in companions { rooms.push(place.map(it => Text(it.name))) }
  expect ranked(rooms) == expected
}

table Alike | text: Str {
  plain     | "Rose 1"
  accent    | "Rosé 1"
  zero      | "Rose 01"
  other     | "Rose 2"
}

test "the order in which boxes were packed makes no difference to the ranking" (
  companions: List<Alike>,
) {
  load =
    List.filled_by(companions.size, i => Traveler { number: i + 1, left_in: companions[i].text })
  expect rank(0, load) == rank(0, load.reversed())
}
