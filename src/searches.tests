import test_tabs { css }
import server/scenarios { becomes_true, wait }
import ./box_details
import ./main { play }
import ./office { Office }
import ./verdicts

with scenarios

// Ann's box 1, which she reports missing, is recorded as left in the Studio. All its companions are
// meant for the Atrium, so a ranking that went by where they belong would be noticed.
fn lose_a_box(move: Office) -> Text {
  (lost, load) = (move.pack(move.ann, 1, "Studio"), move.start_load())
  move.tick(lost, load)
  move.leave(lost, load, "Studio")
  for (number, room) in [
    (7, "Room 10"), (3, "Studio"), (4, "Room 2"), (5, "Room 10"), (6, "kitchen"), (2, "Room 2"),
  ] {
    id = move.pack(move.bo, number, "Atrium")
    move.tick(id, load)
    move.leave(id, load, room)
  }

  move.tick(move.pack(move.bo, 8, "Atrium"), load)
  move.close(load, unrecorded: [8])
  move.deliver([(move.pack(move.bo, 9, "Atrium"), "Atrium")])
  move.report_missing(lost)
  lost
}

test "an owner sees the rooms by companions and then by name, with each one's boxes"
    with test_tabs {
  play(() => {
    move = Office()
    tab = move.ann.open_tab("/box/{lose_a_box(move)}")
    expect tab.texts(css(".leads h3")) == ["Room 2", "Room 10", "kitchen", "Studio"]
    expect tab.texts(css(".leads strong"))
      == ["2 companions", "2 companions", "1 companion", "1 companion"]
    expect tab.texts(css(".leads .carton")) == ["2", "4", "5", "7", "6", "3"]
    expect tab.has_text(css(".leads li", showing: "Where it belongs"), "Studio")
    expect tab.has_text(css(".search"), "on load 1 with 7 other boxes.")
    expect tab.is_visible("No room is recorded for 1 of its companions.")
  })
}

test "people who search together see each other's ticks, and the order stays" with test_tabs {
  play(() => {
    move = Office()
    address = "/box/{lose_a_box(move)}"
    (ann, mo) = (move.ann.open_tab(address), move.mo.open_tab(address))
    ann.click("Searched Room 2")
    for room in ["kitchen", "Studio", "Studio"] { mo.click("Searched {room}") }
    expect becomes_true(15s, () => ann.texts(css(".leads label small")) == ["by ann", "by mo"])
    mo.visit("/missing")
    expect mo.texts(css(".report li")) == [
      "Room 2 · searched",
      "Room 10 · 2 companions",
      "kitchen · searched",
      "Studio · 1 companion",
    ]
  })
}

test "an owner who has searched every room is sent to the movers, and can withdraw the report"
    with test_tabs {
  play(() => {
    move = Office(room_names: ["Studio", "Kitchen", "Finance"])
    ids = [1, 2, 3, 4].map(number => move.pack(move.ann, number, "Studio"))
    move.deliver([
      (ids[0], "Studio"),
      (ids[1], "Kitchen"),
      (ids[2], "Kitchen"),
      (ids[3], "Finance"),
    ])
    tab = move.ann.open_tab("/box/{ids[0]}")
    tab.click("It's missing: box 1")
    expect tab.texts(css(".leads :is(h3, strong)"))
      == ["Kitchen", "2 companions", "Finance", "1 companion"]

    advice = "Every room has been searched. Ask the movers about load 1."
    for room in ["Kitchen", "Finance"] {
      expect not tab.is_visible(advice)
      tab.click("Searched {room}")
    }

    expect tab.is_visible(advice)
    tab.click("Withdraw the report")
    expect tab.texts(css(".stage")) == ["Delivered"]
    expect tab.texts(css(".journey strong")) == ["Packed", "Ticked onto load 1", "Left in Studio"]
    expect move.mo.open_tab("/missing").is_visible("Nothing is missing.")
  })
}

fn rooms_to_search(move: Office, id: Str) -> List<Text> {
  search = move.ann.send(Server.box_details.get(id)).search else return []
  search.rooms.filter(lead => lead.searched_by is none).map(lead => "{lead.room.name}")
}

test "only a box's latest load counts, and its search starts afresh" {
  play(() => {
    move = Office()
    lost = lose_a_box(move)
    ticking = Server.searches.set_searched(
      Spot { box_id: lost, load: 1, room_id: move.room_id("kitchen") },
      true,
    )
    move.ann.send(ticking)
    expect move.bo.send(ticking) fails e and e.kind is :not_found

    // A companion that moves on still counts for the room that received it.
    third = move.bo.send(Server.boxes.mine())[1].box.id
    move.deliver([(third, "Atrium")])
    expect rooms_to_search(move, lost) == ["Room 2", "Room 10", "Studio"]

    move.deliver([(lost, "Studio"), (third, "kitchen")])
    expect rooms_to_search(move, lost) == ["kitchen"]
    expect move.ann.send(ticking) fails e and e.message.contains("has been on another load since")
    move.confirm(lost)
    expect rooms_to_search(move, lost).is_empty()
    expect move.ann.send(ticking) fails e and e.message == "Box 1 isn't missing now."
  })
}

test "a companion that's found elsewhere still counts for the room where it was left"
    with test_tabs {
  play(() => {
    move = Office()
    lost = copy move.find_a_box_in_the_atrium()[1]
    move.bo.send(Server.verdicts.report_missing(move.standing(lost)))
    search = move.bo.send(Server.box_details.get(lost)).search else panic("it's missing")
    expect search.rooms.map(it => "{it.room.name}: {it.companions}") == ["Atrium: 1", "Studio: 1"]
  })
}

test "a box that goes missing again has no rooms ticked off" {
  play(() => {
    move = Office()
    lost = lose_a_box(move)
    move.ann.send(
      Server.searches.set_searched(
        Spot { box_id: lost, load: 1, room_id: move.room_id("kitchen") },
        true,
      )
    )
    move.confirm(lost)
    move.report_missing(lost)
    expect rooms_to_search(move, lost).has("kitchen")
  })
}

test "a box that goes back onto a load that it was taken off has no rooms ticked off" {
  play(() => {
    move = Office()
    (lost, other) = (move.pack(move.ann, 1, "Studio"), move.pack(move.bo, 2, "Studio"))
    (load, room_id) = (move.start_load(), move.room_id("kitchen"))
    for id in [lost, other] { move.tick(id, load) }
    move.leave(other, load, "kitchen")
    move.report_missing(lost)
    move.ann.send(Server.searches.set_searched(Spot { box_id: lost, load, room_id }, true))

    move.untick(lost, load)
    move.deliver([(lost, "Atrium")])
    move.tick(lost, load)
    expect rooms_to_search(move, lost) == ["kitchen"]
  })
}

test "the oldest report comes first, and one with no rooms to search says why" with test_tabs {
  play(() => {
    move = Office()
    expect move.mo.open_tab("/missing").is_visible("Nothing is missing.")
    ids = [1, 2, 3, 4].map(number => move.pack(move.ann, number, "Studio"))
    move.deliver([(ids[1], "Studio")])
    load = move.start_load()
    for id in ids[2..] { move.tick(id, load) }
    for i in [1, 2, 0] {
      move.report_missing(ids[i])
      wait(1s)
    }

    tab = move.mo.open_tab("/missing")
    expect tab.texts(css(".carton")) == ["2", "3", "1"]
    expect tab.is_visible("On load 2")
    expect tab.texts(css(".report > p")) == [
      "It traveled alone on load 1.",
      "No room is recorded for any other box on load 2.",
      "It was never ticked onto a load, so it may still be where it was packed.",
    ]
  })
}

test "a room that's renamed keeps its companions and its tick, and takes its new place" {
  play(() => {
    move = Office()
    (lost, room_id) = (lose_a_box(move), move.room_id("Room 10"))
    move.ann.send(Server.searches.set_searched(Spot { box_id: lost, load: 1, room_id }, true))

    // Another room then takes its old name, and two names differ only by an accent.
    for (from, to) in [("Room 10", "Annex"), ("Atrium", "Room 10"), ("kitchen", "Ánnex")] {
      floor = if from == "Room 10" { "Upstairs" } else { "Ground floor" }
      change = calls.Edit.of(
        rooms.RoomDetails { name: from, floor },
        rooms.RoomDetails { name: to, floor },
      )
      _ = move.coordinator.send(Server.rooms.update(move.room_id(from), change))
    }

    search = move.ann.send(Server.box_details.get(lost)).search else panic("it's missing")
    expect search.rooms.map(it => "{it.room.name}: {it.numbers[0]}")
      == ["Annex: 5", "Room 2: 2", "Ánnex: 6", "Studio: 3"]
    expect rooms_to_search(move, lost) == ["Room 2", "Ánnex", "Studio"]
  })
}

test "rooms that differ only by a zero or an accent tie in the order of the list of rooms" {
  in_order: List<records.RoomName> = ["Room 1.01", "Room 1.1", "Rose", "Rosé"]
  as_added = if each(false, true) { in_order.reversed() } else { copy in_order }
  play(() => {
    var move = Office()
    lost = move.pack(move.ann, 9, "Studio")
    var drops: List<(Text, Text)> = [(lost, "Studio")]
    for i, name in as_added {
      move.add_room(name)
      drops.push((move.pack(move.bo, i + 1, name), name))
    }

    move.deliver(drops)
    move.report_missing(lost)
    expect rooms_to_search(move, lost) == in_order.map(name => "{name}")
    listed = move.ann.send(Server.rooms.list()).map(room => copy room.name)
    expect listed.filter(name => in_order.has(name)) == in_order
  })
}
