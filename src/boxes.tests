import test_tabs { css }
import server/scenarios
import ./box_details
import ./logins { joined }
import ./main { play }
import ./office { Office }
import ./searches

with scenarios

test "someone adds boxes, and sees only their own, in number order" with test_tabs {
  play(() => {
    move = Office()
    _ = move.pack(move.bo, 11, "Atrium")
    tab = move.ann.open_tab("/")
    tab.type("Number on the box", "10")
    tab.type("Room it belongs in", "Studio")
    tab.type("What's in it", "Mugs")
    tab.click("It's fragile")
    tab.click("Add box")

    // The room stays for the next box, and the rest is cleared.
    tab.type("Number on the box", "9")
    tab.click("Add box")
    expect tab.texts(css(".boxes .carton")) == ["9", "10"]
    expect tab.texts(css(".boxes strong")) == ["For Studio", "For Studio"]
    expect tab.texts(css(".boxes p")) == ["Mugs"] and tab.count(css(".boxes .fragile")) == 1
    expect tab.is_visible("0 of 2 found")
    expect tab.attribute("Number on the box", "placeholder") == "12 is free"
  })
}

test "a number that's taken or out of range is explained, and the typing stays" with test_tabs {
  play(() => {
    move = Office()
    for number in [1, 7, 8, 99_999] { _ = move.pack(move.bo, number, "Atrium") }
    tab = move.ann.open_tab("/my-boxes")
    tab.type("Room it belongs in", "Studio")
    for (number, refusal) in [
      ("7", "There's already a box 7. 9 is free."),
      ("99999", "There's already a box 99999. 2 is free."),
      ("0", "Enter a number from 1 to 99,999."),
    ] {
      tab.type("Number on the box", number)
      tab.click("Add box")
      expect tab.is_visible(refusal) and tab.value("Number on the box") == number
    }
  })
}

test "before there are rooms, staff are told what they're waiting for" with test_tabs {
  play(() => {
    ann = joined("ann")
    expect ann.open_tab("/").has_text(css("aside"), "once the coordinator has listed the new rooms")
    expect ann.send(Server.boxes.add(Label { number: 1, room_id: "den" }, "")) fails e
      and e.message == "That room has been removed. Choose another."
  })
}

test "an owner edits a box and its note, and then removes it" with test_tabs {
  play(() => {
    move = Office()
    (id, _) = (move.pack(move.ann, 1, "Studio"), move.pack(move.bo, 2, "Studio"))
    tab = move.ann.open_tab("/my-boxes")
    tab.click("Box 1, for Studio")
    tab.click("Edit")
    tab.type("Number on the box", "2")
    tab.click("Save")
    expect tab.is_visible("There's already a box 2. 3 is free.")
    tab.type("Number on the box", "3")
    tab.type("Room it belongs in", "Atrium")
    tab.click("It's fragile")
    tab.click("Save")
    expect tab.is_visible("For Atrium") and move.box(id).number == 3 and move.box(id).is_fragile

    tab.type("Your note", "Lamp")
    tab.click("Save note")
    expect move.ann.send(Server.boxes.mine())[0].contents == "Lamp"

    tab.click("Remove")
    tab.click("Remove it")
    expect tab.address() == "/my-boxes" and tab.count(css(".boxes li")) == 0
  })
}

test "a box that's removed leaves nothing behind, even for the next with its number"
    with test_tabs {
  play(() => {
    move = Office(room_names: ["Studio", "Kitchen"])
    move.confirm(move.pack(move.ann, 1, "Studio"))
    lost = move.pack(move.ann, 2, "Studio")
    move.report_missing(lost)
    move.see(2, "Kitchen")
    expect not move.is_complete("Studio") and move.to_fetch() == ["Kitchen (2)"]

    tab = move.ann.open_tab("/box/{lost}")
    for step in ["Remove", "Remove it"] { tab.click(step) }
    expect move.is_complete("Studio")
    expect move.mo.send(Server.searches.missing()).is_empty() and move.to_fetch().is_empty()

    id = move.pack(move.bo, 2, "Studio")
    expect move.box(id).stage is :packed and move.box(id).seen_in is none
    expect move.journey(id) == ["Packed: bo"]
  })
}

test "a mover can see a box but not change it, and other staff can do neither" with test_tabs {
  play(() => {
    move = Office()
    id = move.pack(move.ann, 1, "Studio")
    tab = move.mo.open_tab("/box/{id}")
    expect tab.is_visible("For Studio")
    for control in ["Edit", "Remove", "Your note"] { expect not tab.is_visible(control) }

    label = Label { number: 1, room_id: move.room_id("Studio") }
    editing = Server.boxes.relabel(id, Edit.of(label, Label { ..label, number: 2 }))
    removing = Server.boxes.remove(Seen.of(move.box(id)))
    expect move.mo.send(editing) fails e and e.kind is :forbidden
    expect move.mo.send(removing) fails e and e.kind is :forbidden
    expect move.bo.send(editing) fails e and e.kind is :not_found
    expect move.bo.send(removing) fails e and e.kind is :not_found
    expect move.bo.send(Server.box_details.get(id)) fails e and e.kind is :not_found
  })
}

test "the coordinator can edit a box but not its note, and an old screen can't undo that" {
  play(() => {
    move = Office()
    id = move.pack(move.ann, 1, "Studio")
    (as_it_was, label) = (move.box(id), Label { number: 1, room_id: move.room_id("Studio") })
    _ = move.coordinator.send(Server.boxes.relabel(id, Edit.of(label, Label {
      ..label,
      number: 2,
    })))

    expect move.coordinator.send(Server.boxes.set_contents(id, Edit.of("", "Pens"))) fails e
      and e.kind is :not_found

    late_edit = Server.boxes.relabel(id, Edit.of(label, Label { ..label, is_fragile: true }))
    expect move.ann.send(late_edit) fails e and e.code == "changed_elsewhere"
    expect move.ann.send(Server.boxes.remove(Seen.of(as_it_was))) fails e
      and e.code == "changed_elsewhere"
  })
}

test "the crew's table has everyone's boxes, and can be searched" with test_tabs {
  play(() => {
    move = Office()
    move.deliver([(move.pack(move.ann, 10, "Studio"), "Atrium")])
    _ = move.pack(move.bo, 9, "kitchen")
    tab = move.mo.open_tab("/boxes")
    expect tab.texts(css("td .carton")) == ["9", "10"]
    tab.type("Search", "ann")
    expect scenarios.becomes_true(2s, () => tab.texts(css("td .carton")) == ["10"])
    expect tab.texts(css("tbody td")) == ["10", "ann", "Studio", "In the wrong room", "Atrium", "1"]
    expect move.ann.send(Server.boxes.list()) fails e and e.kind is :forbidden
  })
}

test "the crew's table sorts boxes that weren't left anywhere last, and filters by any room's name"
    with test_tabs {
  play(() => {
    sales = "Sales, east: 1|2"
    move = Office(room_names: ["Studio", "Kitchen", sales])
    ids = [1, 2, 3].map(number => move.pack(move.ann, number, "Studio"))
    _ = move.pack(move.ann, 4, sales)
    move.deliver([(ids[1], "Studio"), (ids[2], "Kitchen")])
    tab = move.mo.open_tab("/boxes")
    for order in ["3 2 1 4", "2 3 1 4"] {
      tab.click(css("th button", text: "Left in"))
      expect tab.texts(css("td .carton")).join(" ") == order
    }

    tab.click("Filter by Belongs in")
    tab.click(css(":popover-open label", showing: sales))
    expect tab.texts(css("td .carton")) == ["4"]
    tab.reload()
    expect tab.texts(css("td .carton")) == ["4"]
  })
}

test "a printed label says where a box goes, and not what's in it" with test_tabs {
  play(() => {
    move = Office()
    label = Label { number: 42, room_id: move.room_id("Room 2"), is_fragile: true }
    _ = move.ann.send(Server.boxes.add(label, "Diaries"))
    tab = move.ann.open_tab("/my-boxes")
    tab.click("Labels")
    expect tab.texts(css(".paper-label :is(strong, h2, p, span)"))
      == ["42", "Room 2", "Upstairs", "ann", "Fragile"]
    expect not tab.screen().contains("Diaries")
  })
}

test "one member of staff can add a thousand boxes, but can't use up the office's numbers" {
  set_time_limit(5m)
  play(() => {
    move = Office()
    for number in 1..=1000 { _ = move.pack(move.ann, number, "Studio") }
    expect move.pack(move.ann, 1001, "Studio") fails e
      and e.message == "You can't have more than 1,000 boxes. Ask the coordinator to add the rest."
    _ = move.pack(move.bo, 1001, "Studio")
  })
}

test "the last free number is offered, and after that none is" {
  set_time_limit(5m)
  var db = State {}
  db.rooms.insert("den", records.Room { name: "Den", floor: "" })
  last = Box { number: 4, owner_id: "cora", room_id: "den", packed_at: Moment.epoch() }
  for number in 1..=99_999 {
    if number != last.number { db.boxes.insert("{number}", Box { ..last, number }) }
  }

  taken = Label { number: 5, room_id: "den" }
  expect check_label(db, "new", taken) fails e
    and e.message == "There's already a box 5. 4 is free."
  db.boxes.insert("last", last)
  expect check_label(db, "new", taken) fails e
    and e.message == "There's already a box 5. Every number is taken."
}
