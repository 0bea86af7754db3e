// A box that its owner or the coordinator finds in a room that isn't its own.
import calls { Edit }
import test_tabs { css }
import server/scenarios { kill, move_clock, start }
import ./box_details
import ./boxes { Label }
import ./main { play }
import ./office { Office }
import ./searches { Spot }
import ./verdicts

with scenarios

test "finding a box elsewhere ends its search and sighting, and taking that back revives neither" {
  play(() => {
    move = Office()
    (id, other) = (move.pack(move.ann, 1, "Studio"), move.pack(move.bo, 2, "Atrium"))
    move.deliver([(id, "Studio"), (other, "Atrium")])
    move.report_missing(id)
    spot = Spot { box_id: id, load: 1, room_id: move.room_id("Atrium") }
    move.ann.send(Server.searches.set_searched(spot, true))
    move.see(1, "kitchen")

    move.ann.send(Server.verdicts.report_elsewhere(move.standing(id), move.room_id("Room 2")))
    kill()
    start([])
    box = move.box(id)
    expect box.stage is :elsewhere and box.found_in == "Room 2" and box.left_in == "Studio"
    expect box.seen_in is none and move.mo.send(Server.searches.missing()).is_empty()
    expect move.journey(id)
      == ["Packed: ann", "Ticked onto load 1: mo", "Left in Studio: mo", "Found in Room 2: ann"]
    expect not move.is_complete("Studio")

    move.take_back(id)
    expect move.box(id).stage is :delivered and move.box(id).seen_in is none
    move.report_missing(id)
    search = move.ann.send(Server.box_details.get(id)).search else panic("it's missing")
    expect search.rooms.size == 1 and search.rooms[0].searched_by is none
  })
}

test "whatever is said next replaces a find, and only then can its room be removed" {
  next = each("kitchen", "missing", "found", "taken back")
  play(() => {
    move = Office()
    id = move.pack(move.ann, 1, "Studio")
    move.report_elsewhere(id, "Room 2")
    expect move.remove_room("Room 2") fails e and e.message.starts_with("Room 2 can't be removed")
    match next {
      "kitchen" => move.report_elsewhere(id, "kitchen")
      "missing" => move.report_missing(id)
      "found" => move.confirm(id)
      else => move.take_back(id)
    }

    expect move.journey(id)[1..] == match next {
      "kitchen" => ["Found in kitchen: Coordinator"]
      "missing" => ["Reported missing: Coordinator"]
      "found" => ["Confirmed found: Coordinator"]
      else => List<Text>()
    }

    move.remove_room("Room 2")
  })
}

test "a box isn't found elsewhere in its own room, in one that has gone, or once it's confirmed" {
  play(() => {
    move = Office()
    id = move.pack(move.ann, 1, "Studio")
    expect move.report_elsewhere(id, "Studio") fails e
      and e.message == "Box 1 belongs in that room. If it's there, confirm it found."
    move.remove_room("Atrium")
    expect move.report_elsewhere(id, "Atrium") fails e
      and e.message == "That room has been removed. Choose another."
    move.confirm(id)
    expect move.report_elsewhere(id, "kitchen") fails e
      and e.message == "Box 1 has been confirmed found. Take that back first."
    expect move.box(id).stage is :found
  })
}

test "a find stands if a colleague or a mover would change it, or its owner names its own room"
    with test_tabs {
  play(() => {
    move = Office()
    seen = move.standing(move.find_a_box_in_the_atrium()[0])
    for call in [
      Server.verdicts.report_elsewhere(seen, move.room_id("kitchen")),
      Server.verdicts.take_back(seen),
    ] {
      expect move.bo.send(call) fails e and e.kind is :not_found
      expect move.mo.send(call) fails e and e.kind is :forbidden
    }

    expect move.ann.send(Server.verdicts.report_elsewhere(seen, move.room_id("Studio"))) fails e
      and e.kind is :invalid
    expect move.to_fetch() == ["Atrium (1)"]
  })
}

test "a screen that's behind can't replace a find that it hasn't shown" {
  play(() => {
    move = Office()
    id = move.pack(move.ann, 1, "Studio")
    if each(false, true) { move.report_elsewhere(id, "Atrium") }
    seen = move.standing(id)
    move.report_elsewhere(id, "kitchen")
    for call in [
      Server.verdicts.report_elsewhere(seen, move.room_id("Room 2")),
      Server.verdicts.confirm_found(seen),
      Server.verdicts.take_back(seen),
    ] {
      expect move.ann.send(call) fails e and e.message.contains("has just changed box 1")
    }

    expect move.box(id).found_in == "kitchen"
  })
}

test "a box that's given to the room where it was found is delivered, until it's given back" {
  play(() => {
    move = Office()
    id = move.pack(move.ann, 1, "Studio")
    move.report_elsewhere(id, "Atrium")
    move.give_to(id, "Atrium")
    expect move.box(id).stage is :delivered and not move.is_complete("Atrium")
    move.give_to(id, "Studio")
    expect move.box(id).stage is :elsewhere
  })
}

test "a box that's given to the room where it was found still needs confirming" with test_tabs {
  play(() => {
    move = Office()
    ids = move.find_a_box_in_the_atrium()
    label = Label { number: 1, room_id: move.room_id("Studio") }
    change = Edit.of(label, Label { ..label, room_id: move.room_id("Atrium") })
    _ = move.ann.send(Server.boxes.relabel(ids[0], change))
    expect move.box(ids[0]).stage is :delivered and move.to_fetch().is_empty()

    for id in ids[1..] {
      move.bo.send(Server.verdicts.confirm_found(move.standing(id)))
    }

    expect not move.is_complete("Atrium")
    move.ann.send(Server.verdicts.confirm_found(move.standing(ids[0])))
    expect move.is_complete("Atrium")
  })
}

test "a find is overridden until every later tick is undone, and keeps its room meanwhile" {
  play(() => {
    move = Office()
    id = move.pack(move.ann, 1, "Studio")
    move.report_elsewhere(id, "kitchen")
    move.deliver([(id, "Atrium")])
    load = move.start_load()
    move.tick(id, load)
    move.untick(id, load)
    expect move.box(id).stage is :wrong_room and move.box(id).found_in is none
    expect move.remove_room("kitchen") fails e and e.message.contains("can't be removed")

    // It can turn up in the same room again.
    move.report_elsewhere(id, "kitchen")
    expect move.box(id).stage is :elsewhere
  })
}

test "an earlier tick or a drop-off doesn't override a find, even if the clock is put back" {
  step = each(0s, -30s, -1h)
  play(() => {
    move = Office()
    (id, load) = (move.pack(move.ann, 1, "Studio"), move.start_load())
    move.tick(id, load)
    move_clock(step)
    move.report_elsewhere(id, "kitchen")
    expect move.box(id).stage is :elsewhere

    // Ticking it back onto the same load is a later tick.
    move.untick(id, load)
    expect move.box(id).stage is :elsewhere
    move_clock(step)
    move.tick(id, load)
    expect move.box(id).stage is :on_cart

    move.report_elsewhere(id, "kitchen")
    move.leave(id, load, "Studio")
    expect move.box(id).stage is :elsewhere and move.box(id).found_in == "kitchen"
  })
}

// ## Through the page

test "an owner names a room, names another, and takes it back after a tick" with test_tabs {
  play(() => {
    move = Office()
    id = move.pack(move.ann, 1, "Studio")
    tab = move.ann.open_tab("/box/{id}")
    tab.click("It's in another room")
    expect tab.texts(css("[role=menuitem]")) == ["Atrium", "kitchen", "Room 2", "Room 10"]
    tab.click("kitchen")
    expect tab.texts(css(".standing .stage, .standing > p"))
      == ["Found elsewhere", "Found in kitchen"]
    for step in ["It's in another room", "Atrium"] { tab.click(step) }
    expect tab.texts(css(".journey strong, .journey .who"))
      == ["Packed", "ann", "Found in Atrium", "ann"]

    move.tick(id, move.start_load())
    tab.reload()
    expect tab.texts(css(".standing .stage, .standing > p")) == ["On a cart", "On load 1"]
    tab.click("Take back “Found elsewhere”")
    expect tab.texts(css(".journey strong")) == ["Packed", "Ticked onto load 1"]
  })
}

test "“It's here” names a room to search, or confirms the box if the room is its own"
    with test_tabs {
  play(() => {
    move = Office()
    ids = [1, 2, 3].map(number => move.pack(move.ann, number, "Studio"))
    move.deliver([(ids[0], "Studio"), (ids[1], "Studio"), (ids[2], "Atrium")])
    move.report_missing(ids[0])
    mo = move.mo.open_tab("/box/{ids[0]}")
    expect mo.is_visible("Searched Atrium") and mo.count(css(".leads button, .verdicts")) == 0

    tab = move.ann.open_tab("/box/{ids[0]}")
    tab.click("It's here: Atrium")
    expect move.box(ids[0]).found_in == "Atrium" and not tab.is_visible("Where to look")
    for step in ["It's missing: box 1", "It's here: Studio"] { tab.click(step) }
    expect move.box(ids[0]).stage is :found and not tab.is_visible("It's in another room")
  })
}

test "every list shows a box as found elsewhere with its room, and it isn't counted as found"
    with test_tabs {
  play(() => {
    move = Office()
    ids = [1, 2].map(number => move.pack(move.ann, number, "Studio"))
    move.deliver([(ids[0], "Studio"), (ids[1], "Studio")])
    move.report_elsewhere(ids[0], "kitchen")
    move.confirm(ids[1])
    ann = move.ann.open_tab("/my-boxes")
    expect ann.texts(css(".stage, .boxes small"))
      == ["Found elsewhere", "Found in kitchen", "Found"]
    expect ann.is_visible("1 of 2 found") and ann.is_visible("Found it: box 1")

    tab = move.coordinator.open_tab("/rooms")
    expect tab.texts(css(".legend dt, .legend dd")) == ["Found", "1", "Found elsewhere", "1"]
    expect tab.is_visible("0 of 1 complete")
      and tab.is_visible("Box 1: Found elsewhere, in kitchen")
    tab.visit("/boxes")
    tab.type("Search", "kitchen")
    expect tab.texts(css("td .stage, td small")) == ["Found elsewhere", "Found in kitchen"]
    tab.visit("/loads/{move.start_load()}")
    expect tab.texts(css(".ticks small, .ticks .stage"))
      == ["ann · found in kitchen", "Found elsewhere"]
    tab.click("Box 1")
    expect move.box(ids[0]).stage is :on_cart
  })
}
