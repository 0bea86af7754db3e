// "Seen a box?": its form, whose word confirms a box, and when a sighting ends.
import test_tabs { BrowserTab, css }
import server/scenarios { TestClient, becomes_true, move_clock, wait }
import ./box_details
import ./main { play }
import ./office { Office }
import ./searches
import ./verdicts

with scenarios

fn open_form(sender: TestClient, room: Str) -> BrowserTab {
  tab = sender.open_tab("/stray")
  tab.type("Room it's in", room)
  tab
}

// Types a number into the form and sends it. Returns what the screen then says has happened.
fn enter(tab: BrowserTab, number: Int) -> Text {
  tab.type("Number on the box", "{number}")
  tab.click("Send")
  tab.texts(css("main .alert")).join("")
}

fn is_ready_for_next(move: Office, tab: BrowserTab, room: Str) -> Bool {
  tab.value("Room it's in") == move.room_id(room)
    and tab.value("Number on the box") == ""
    and tab.is_focused("Number on the box")
}

// ## The form

test "the coordinator chooses a room once, and sends each box in it" with test_tabs {
  play(() => {
    move = Office()
    ids = move.deliver_three()
    tab = open_form(move.coordinator, "Studio")
    for (number, said) in [
      (1, "Box 1 is confirmed found in Studio."),
      (3, "Box 3 is marked as seen in Studio, but belongs in another room."),
      (2, "Box 2 is confirmed found in Studio."),
    ] {
      expect enter(tab, number) == said
      expect is_ready_for_next(move, tab, "Studio")
    }

    for id in ids[..2] {
      expect move.journey(id)[3..] == ["Confirmed found: Coordinator"]
    }

    expect move.is_complete("Studio") and move.to_fetch() == ["Studio (3)"]
    expect move.box(ids[2]).stage is :delivered and move.box(ids[2]).seen_in == "Studio"

    // The next room stays chosen in its turn.
    tab.type("Room it's in", "Atrium")
    expect enter(tab, 3) == "Box 3 is confirmed found in Atrium."
    expect is_ready_for_next(move, tab, "Atrium")
  })
}

test "the form goes by where the box belongs when it's sent" with test_tabs {
  play(() => {
    move = Office()
    ids = move.deliver_three()
    tab = open_form(move.coordinator, "Studio")
    move.give_to(ids[1], "kitchen")
    expect enter(tab, 2) == "Box 2 is marked as seen in Studio, but belongs in another room."
    expect move.box(ids[1]).stage is :wrong_room and move.box(ids[1]).seen_in == "Studio"
    expect move.to_fetch() == ["Studio (2)"]
  })
}

test "a refused number stays, with its room, to be corrected" with test_tabs {
  play(() => {
    move = Office()
    ids = move.deliver_three()
    tab = open_form(move.ann, "Studio")
    expect enter(tab, 99) == "" and tab.is_visible("There's no box 99. Check the number on it.")
    expect tab.value("Number on the box") == "99"
    expect tab.value("Room it's in") == move.room_id("Studio")
    expect enter(tab, 1) == "Box 1 is confirmed found in Studio."
    expect move.box(ids[0]).stage is :found and tab.count(css(".field-error")) == 0

    // The last box's good news doesn't stay beside a refusal.
    for number in [99, 0] {
      _ = enter(tab, 1)
      expect enter(tab, number) == "" and tab.value("Number on the box") == "{number}"
    }
  })
}

test "a confirmation whose reply is lost is still told as new" with test_tabs {
  play(() => {
    move = Office()
    _ = move.deliver_three()
    tab = open_form(move.ann, "Studio")
    tab.set_network(:lost_reply(1))
    _ = enter(tab, 1)
    expect becomes_true(1m, () => tab.is_visible("Box 1 is confirmed found in Studio."))
    expect is_ready_for_next(move, tab, "Studio")
  })
}

test "if the chosen room is removed, no other takes its place" with test_tabs {
  play(() => {
    move = Office()
    ids = move.deliver_three()
    tab = open_form(move.ann, "kitchen")
    _ = enter(tab, 2)
    move.remove_room("kitchen")
    expect becomes_true(15s, () => tab.count(css("option", text: "kitchen")) == 0)
    expect enter(tab, 1) == "" and tab.count(css(".field-error")) == 1
    expect tab.value("Number on the box") == "1" and move.journey(ids[0]).size == 3
  })
}

test "a removed room is refused" {
  play(() => {
    move = Office()
    ids = move.deliver_three()
    move.remove_room("kitchen")
    expect move.see_as(move.ann, 1, "kitchen") fails e
      and e.message == "That room has been removed. Choose another."
    expect move.journey(ids[0]).size == 3
  })
}

// ## Whose word confirms a box

test "a box's own room ends a report and a sighting, and taking that back revives neither" {
  play(() => {
    move = Office()
    ids = move.deliver_three()
    move.ann.send(Server.verdicts.report_missing(move.standing(ids[0])))
    move.see(1, "kitchen")
    expect move.to_fetch() == ["kitchen (1)"]

    expect move.see_as(move.ann, 1, "Studio") is :confirmed
    expect move.box(ids[0]).stage is :found and move.box(ids[0]).seen_in is none
    expect move.journey(ids[0])[3..] == ["Confirmed found: ann"]
    expect move.mo.send(Server.searches.missing()).is_empty() and move.to_fetch().is_empty()

    move.ann.send(Server.verdicts.take_back(move.standing(ids[0])))
    expect move.box(ids[0]).stage is :delivered and move.box(ids[0]).seen_in is none
    expect move.journey(ids[0]).size == 3
  })
}

test "a box's own room replaces a find elsewhere" {
  play(() => {
    move = Office()
    ids = move.deliver_three()
    move.ann.send(Server.verdicts.report_elsewhere(move.standing(ids[1]), move.room_id("kitchen")))
    expect move.see_as(move.ann, 2, "Studio") is :confirmed
    expect move.box(ids[1]).stage is :found and move.to_fetch().is_empty()
    move.remove_room("kitchen")
    expect not move.is_complete("Studio")
  })
}

test "a box that's confirmed on an open load stays on it, with no room recorded" {
  play(() => {
    move = Office()
    _ = move.deliver_three()
    (id, load) = (move.pack(move.ann, 4, "Studio"), move.start_load())
    move.tick(id, load)
    expect move.see_as(move.ann, 4, "Studio") is :confirmed
    box = move.box(id)
    expect box.stage is :found and box.load == 2 and box.is_load_open and box.left_in is none
    expect move.numbers_on(load) == [4]
  })
}

test "from a mover or a colleague, a box's own room is still a sighting" with test_tabs {
  play(() => {
    move = Office()
    ids = move.deliver_three()
    move.report_missing(ids[0])
    expect enter(open_form(move.mo, "Studio"), 1)
      == "Box 1 is marked as seen in Studio, where it belongs. Only its owner or the coordinator can confirm it found."
    expect move.see_as(move.bo, 2, "Studio") is :undisclosed
    expect move.box(ids[0]).stage is :missing and move.box(ids[1]).stage is :delivered
    expect move.journey(ids[0]).last() == "Seen in Studio: mo"
    expect move.journey(ids[1]).last() == "Seen in Studio: bo"
  })
}

test "a colleague tells an owner where their box is, but can't mark it found" with test_tabs {
  play(() => {
    move = Office()
    move.report_missing(move.pack(move.ann, 1, "Studio"))
    bo = move.bo.open_tab("/stray")
    bo.type("Number on the box", "2")
    bo.type("Room it's in", "kitchen")
    bo.click("Send")
    expect bo.is_visible("There's no box 2. Check the number on it.")
    bo.type("Number on the box", "1")
    bo.click("Send")
    expect bo.is_visible(
      "Thank you. The owner of box 1 can see that it's in kitchen. Only they or the coordinator can confirm it found."
    )

    ann = move.ann.open_tab("/my-boxes")
    expect ann.is_visible("Seen in kitchen") and ann.texts(css(".stage")) == ["Missing"]
    ann.click("Where to look")
    expect ann.texts(css(".sighting")) == ["Seen in kitchen"]
    expect ann.has_text(css(".journey li", showing: "Seen in kitchen"), "bo")
    expect move.mo.open_tab("/missing").is_visible("Seen in kitchen")
  })
}

test "another room is a sighting even from the owner, and doesn't undo a confirmation" {
  play(() => {
    move = Office()
    ids = move.deliver_three()
    move.confirm(ids[1])
    for number in [1, 2] {
      expect move.see_as(move.ann, number, "kitchen") is :seen_astray
    }

    expect move.box(ids[0]).stage is :delivered and move.to_fetch() == ["kitchen (1)"]
    expect move.journey(ids[1])[3..] == ["Confirmed found: Coordinator", "Seen in kitchen: ann"]
  })
}

test "a sighting stays a sighting if the box is then given to that room" {
  play(() => {
    move = Office()
    ids = move.deliver_three()
    _ = move.see_as(move.ann, 1, "kitchen")
    move.give_to(ids[0], "kitchen")
    expect move.box(ids[0]).stage is :wrong_room and move.box(ids[0]).seen_in == "kitchen"
  })
}

// ## A box that's already confirmed found

test "the first confirmation stands, whoever sends the box's own room" with test_tabs {
  play(() => {
    move = Office()
    ids = move.deliver_three()
    move.ann.send(Server.verdicts.confirm_found(move.standing(ids[0])))
    before = move.ann.send(Server.box_details.get(ids[0]))
    wait(1h)
    expect enter(open_form(move.coordinator, "Studio"), 1)
      == "Box 1 was already confirmed found, so nothing has changed."
    for sender in [move.coordinator, move.ann, move.mo] {
      expect move.see_as(sender, 1, "Studio") is :already_confirmed
    }

    expect move.see_as(move.bo, 1, "Studio") is :undisclosed
    expect move.ann.send(Server.box_details.get(ids[0])) == before
    expect move.journey(ids[0])[3..] == ["Confirmed found: ann"]
  })
}

test "a box's own room ends the sighting for good, and the confirmation stands" with test_tabs {
  is_colleague = each(false, true)
  play(() => {
    move = Office()
    id = move.pack(move.ann, 1, "Studio")
    move.ann.send(Server.verdicts.confirm_found(move.standing(id)))
    before = move.ann.send(Server.box_details.get(id))
    wait(1h)
    tab = open_form(if is_colleague { move.bo } else { move.coordinator }, "kitchen")
    said = ["kitchen", "Studio"].map(room => {
      tab.type("Room it's in", room)
      enter(tab, 1)
    })

    expect move.journey(id) == ["Packed: ann", "Confirmed found: ann"]
    expect move.ann.send(Server.box_details.get(id)) == before
    if is_colleague {
      expect said == ["kitchen", "Studio"].map(room => {
        "Thank you. The owner of box 1 can see that it's in {room}. Only they or the coordinator can confirm it found."
      })
    } else {
      expect said[1] == "Box 1 was already confirmed found. Its earlier sighting has now ended."
    }

    move.ann.send(Server.verdicts.report_missing(move.standing(id)))
    expect move.box(id).seen_in is none and move.to_fetch().is_empty()
  })
}

test "a sighting that comes after the box's own room still counts" {
  play(() => {
    move = Office()
    id = move.pack(move.ann, 1, "Studio")
    move.ann.send(Server.verdicts.confirm_found(move.standing(id)))
    for room in ["Studio", "kitchen"] { move.see(1, room) }
    move.ann.send(Server.verdicts.report_missing(move.standing(id)))
    expect move.box(id).seen_in == "kitchen" and move.to_fetch() == ["kitchen (1)"]
  })
}

test "a sighting of a found box only shows if the confirmation is taken back" {
  play(() => {
    move = Office()
    id = move.pack(move.ann, 1, "Studio")
    move.confirm(id)
    move.see(1, "kitchen")
    expect move.box(id).seen_in is none
    move.ann.send(Server.verdicts.take_back(move.standing(id)))
    expect move.box(id).seen_in == "kitchen"
  })
}

// ## When a sighting ends

test "a sighting ends when its box is found, and doesn't come back with a new verdict"
    with test_tabs {
  play(() => {
    move = Office()
    (id, other) = (move.pack(move.ann, 1, "Studio"), move.pack(move.bo, 2, "Studio"))
    move.report_missing(id)
    for number in [1, 2] { _ = move.see_as(move.mo, number, "kitchen") }
    tab = move.ann.open_tab("/box/{id}")
    expect tab.texts(css(".sighting")) == ["Seen in kitchen"]

    tab.click("Found it: box 1")
    expect tab.count(css(".sighting")) == 0
    tab.click("Take that back")
    tab.click("It's missing: box 1")
    expect tab.texts(css(".stage")) == ["Missing"] and tab.count(css(".sighting")) == 0
    expect move.box(id).seen_in is none and move.box(other).seen_in == "kitchen"
  })
}

test "a sighting that came after a find outlasts it" {
  play(() => {
    move = Office()
    id = move.pack(move.ann, 1, "Studio")
    move.report_elsewhere(id, "Atrium")
    move.see(1, "kitchen")
    move.take_back(id)
    expect move.to_fetch() == ["kitchen (1)"]
  })
}

test "a sighting stops showing once the box is loaded, or the room is removed" {
  play(() => {
    move = Office()
    id = move.pack(move.ann, 1, "Studio")
    move.see(1, "kitchen")
    wait(1s)
    move.deliver([(id, "Studio")])
    expect move.box(id).seen_in is none

    move.see(1, "Atrium")
    expect move.box(id).seen_in == "Atrium"
    move.remove_room("Atrium")
    expect move.box(id).seen_in is none
  })
}

test "a load ends only the sightings before it, even if the clock is put back" {
  step = each(-30s, -1h)  // The store's clock stands still through a small step.
  play(() => {
    move = Office()
    (id, load) = (move.pack(move.ann, 1, "Studio"), move.start_load())
    move.see(1, "kitchen")
    move_clock(step)
    move.tick(id, load)
    expect move.box(id).seen_in is none
    move_clock(step)
    move.see(1, "Atrium")
    expect move.box(id).seen_in == "Atrium"
  })
}

test "a tick that's taken back doesn't end a sighting" {
  play(() => {
    move = Office()
    (id, load) = (move.pack(move.ann, 1, "Studio"), move.start_load())
    move.see(1, "kitchen")
    wait(1s)
    move.tick(id, load)
    move.untick(id, load)
    expect move.box(id).seen_in == "kitchen"
  })
}
