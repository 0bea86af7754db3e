import test_tabs { css }
import server/scenarios
import ./logins { joined, signed_in }
import ./main { play }
import ./odd_spellings { Gap, Unseen }
import ./office { Office }
import ./ranking { Traveler }

with scenarios

test "rooms are listed in a person's name order, and no name is used twice" with test_tabs {
  play(() => {
    tab = signed_in("coordinator").open_tab("/rooms")
    tab.click("Add rooms")
    for name in ["Room 10", "  Studio ", "atrium", "Room 2", "STUDIO"] {
      tab.type("Room name", name)
      tab.click("Add room")
    }

    expect tab.is_visible("There's already a room called Studio.")
    tab.click("Done")
    expect tab.texts(css("li h3")) == ["atrium", "Room 2", "Room 10", "Studio"]
  })
}

test "someone who has just joined can't add a room" {
  play(() => {
    adding = Server.rooms.add(RoomDetails { name: "Den", floor: "" })
    expect joined("ann").send(adding) fails e and e.kind is :forbidden
  })
}

test "the coordinator renames a room, and removes one only if no box needs it" with test_tabs {
  play(() => {
    move = Office()
    id = move.pack(move.ann, 1, "Studio")
    move.deliver([(id, "Atrium")])
    tab = move.coordinator.open_tab("/rooms/{move.room_id("Atrium")}")
    tab.click("Edit")
    tab.type("Room name", "Lobby")
    tab.click("Save")
    expect move.box(id).left_in == "Lobby"

    for step in ["Rooms", "kitchen", "Remove", "Remove it"] { tab.click(step) }
    expect tab.texts(css("#unused h3")) == ["Lobby", "Room 2", "Room 10"]
    for room in move.ann.send(Server.rooms.list()).filter(it => not it.name.starts_with("Room")) {
      expect move.coordinator.send(Server.rooms.remove(Seen.of(room))) fails e
        and e.message.starts_with("{room.name} can't be removed")
    }
  })
}

test "a space or a character that doesn't show can't make a name into a new one" {
  play(() => {
    move = Office()
    twins: List<RoomName> = ["Room  2", "Room\u{a0}2", "\u{200b}Room 2"]
    for name in twins {
      expect move.coordinator.send(Server.rooms.add(RoomDetails { name, floor: "" })) fails e
        and e.message == "There's already a room called Room 2."
    }

    unseen = RoomDetails { name: "\u{ad}", floor: "" }
    expect move.coordinator.send(Server.rooms.add(unseen)) fails e
      and e.message == "Enter the room's name."
  })
}

test "a name is sorted and taken as it reads" (gap: Gap, first: Unseen, second: Unseen) {
  typed =
    RoomName.of("{first.text}Ro{second.text}om{gap.text}5{first.text}") else panic("it's short")
  var db = State {}
  save(edit db, "six", RoomDetails { name: "Room 6", floor: "" })
  save(edit db, "five", RoomDetails { name: typed, floor: "" })
  save(edit db, "four", RoomDetails { name: "Room 4", floor: "" })
  expect in_name_order(db).map(room => copy room.id) == ["four", "five", "six"]

  // Only that room may take the plain spelling, and then no other may take the odd one.
  (other, plain) = (each("new", "four"), RoomDetails { name: "room 5", floor: "" })
  expect save(edit db, other, plain) fails e and e.kind is :invalid
  save(edit db, "five", plain)
  expect save(edit db, other, RoomDetails { name: typed, floor: "" }) fails e and e.kind is :invalid
}

test "Room 01 comes before Room 1, whatever can't be seen in either" (gap: Gap, unseen: Unseen) {
  odd = each(0, 1)
  names = [(0, "01"), (1, "1")].map(((at, number)) => {
    typed: Text = if at == odd { "{unseen.text}Room{gap.text}{number}" } else { "Room {number}" }
    RoomName.of(typed) else panic("it's short")
  })

  var db = State {}
  for id, name in names.reversed() { save(edit db, "{id}", RoomDetails { name, floor: "" }) }
  expect in_name_order(db).map(room => copy room.id) == ["1", "0"]

  load = names.reversed().map(name => Traveler { number: 1, left_in: name })
  expect ranking.rank(2, load).map(lead => copy lead.room) == names.map(name => Text(name))
}
