// "To fetch": which boxes it lists, under which room, and what its screen says. hauls.tests has
// "Take them all".
import test_tabs { css }
import server/scenarios { becomes_true }
import ./boxes { Label }
import ./main { play }
import ./office { Office }
import ./searches
import ./verdicts

with scenarios

// What placed each box on the list, and who said so.
fn clues(move: Office) -> List<Text> {
  strays = move.mo.send(Server.fetching.list()).flat_map(pickup => copy pickup.boxes)
  strays.map(stray => "{stray.clue.name} by {stray.said_by}")
}

test "a box that's found elsewhere is to fetch, on its owner's word" with test_tabs {
  play(() => {
    move = Office()
    ids = move.find_a_box_in_the_atrium()
    expect move.box(ids[0]).stage is :elsewhere
    expect move.mo.send(Server.searches.missing()).is_empty()
    expect move.to_fetch() == ["Atrium (1)"] and clues(move) == ["found by ann"]
    expect not move.is_complete("Studio")
  })
}

test "a tick takes a box off the list, and its owner still has to confirm it" with test_tabs {
  play(() => {
    move = Office()
    (id, load) = (copy move.find_a_box_in_the_atrium()[0], move.start_load())
    move.tick(id, load)
    expect move.box(id).stage is :on_cart and move.to_fetch().is_empty()
    move.untick(id, load)
    expect move.box(id).stage is :elsewhere and move.to_fetch() == ["Atrium (1)"]

    move.tick(id, load)
    move.leave(id, load, "Studio")
    expect move.box(id).stage is :delivered and not move.is_complete("Studio")
    expect move.journey(id)[3..]
      == ["Found in Atrium: ann", "Ticked onto load 2: mo", "Left in Studio: mo"]
    move.ann.send(Server.verdicts.confirm_found(move.standing(id)))
    expect move.is_complete("Studio")
  })
}

test "a sighting outranks a find, until the next find ends it" with test_tabs {
  play(() => {
    move = Office()
    id = copy move.find_a_box_in_the_atrium()[0]
    move.see(1, "kitchen")
    expect move.to_fetch() == ["kitchen (1)"] and clues(move) == ["seen by bo"]

    move.ann.send(Server.verdicts.report_elsewhere(move.standing(id), move.room_id("Room 2")))
    expect move.to_fetch() == ["Room 2 (1)"] and move.box(id).seen_in is none
    expect move.remove_room("Room 2") fails e and e.message.starts_with("Room 2 can't be removed")

    move.ann.send(Server.verdicts.take_back(move.standing(id)))
    expect move.box(id).stage is :delivered and move.to_fetch().is_empty()
    move.remove_room("Room 2")
  })
}

test "a missing box is only listed where it has been seen" {
  play(() => {
    move = Office()
    ids = [11, 10, 9].map(number => move.pack(move.ann, number, "Studio"))
    move.deliver([(ids[0], "Room 2"), (ids[1], "Room 10"), (ids[2], "Room 10")])
    expect move.to_fetch() == ["Room 2 (11)", "Room 10 (9, 10)"]
    move.report_missing(ids[1])
    expect move.to_fetch() == ["Room 2 (11)", "Room 10 (9)"]
    move.see(10, "kitchen")
    expect move.to_fetch() == ["kitchen (10)", "Room 2 (11)", "Room 10 (9)"]
    expect clues(move) == ["seen by bo", "left by mo", "left by mo"]
    move.see(10, "Studio")
    expect move.to_fetch() == ["Room 2 (11)", "Room 10 (9)"] and move.box(ids[1]).stage is :missing
  })
}

test "once a sighting's room is removed, the box is listed by what else is known" {
  play(() => {
    move = Office()
    id = move.pack(move.ann, 1, "Studio")
    move.report_elsewhere(id, "Atrium")
    move.see(1, "kitchen")
    move.remove_room("kitchen")
    expect move.to_fetch() == ["Atrium (1)"]
  })
}

// ## Through the page

test "the screen says all about each box, and follows other people's changes" with test_tabs {
  play(() => {
    move = Office()
    tab = move.mo.open_tab("/")
    tab.click("To fetch")
    expect tab.is_visible("No box is known to be in the wrong room.")

    label = Label { number: 10, room_id: move.room_id("Atrium"), is_fragile: true }
    (vase, files) = (move.bo.send(Server.boxes.add(label, "")), move.pack(move.ann, 9, "Studio"))
    (lost, load) = (move.pack(move.ann, 11, "Studio"), move.start_load())
    move.tick(files, load)
    move.leave(files, load, "Room 10")
    move.report_elsewhere(vase, "Room 10")
    move.report_missing(lost)
    move.see(11, "kitchen")
    expect becomes_true(15s, () => tab.is_visible("3 boxes in 2 rooms"))
    expect tab.texts(css(".pickup :is(h2, hgroup p, .carton)"))
      == ["kitchen", "Ground floor", "11", "Room 10", "Upstairs", "9", "10"]
    expect tab.texts(css(".stray :is(strong, .stage, .fragile)"))
      == ["For Studio", "Missing", "For Studio", "For Atrium", "Fragile"]
    expect tab.texts(css(".stray small")) == [
      "ann's box",
      "Seen here by bo",
      "ann's box",
      "Left here by mo",
      "Box 9 is already on load 1, which is still open.",
      "bo's box",
      "Found here by Coordinator",
    ]

    for (typed, numbers) in [("Kit", "11"), ("UPSTAIRS ", "9 10"), ("Studio", "")] {
      tab.type("Find a room", typed)
      expect tab.texts(css(".stray .carton")).join(" ") == numbers
    }
  })
}

test "a search that matches no room says so, and the heading still counts the whole list"
    with test_tabs {
  play(() => {
    move = Office(room_names: ["Studio", "Kitchen"])
    move.deliver([(move.pack(move.ann, 1, "Studio"), "Studio")])
    move.see(1, "Kitchen")
    tab = move.mo.open_tab("/fetch")
    tab.type("Find a room", "Studio")
    expect tab.is_visible("No room on the list matches that.") and tab.is_visible("1 box in 1 room")
  })
}

test "staff aren't offered the list, and are refused it" with test_tabs {
  play(() => {
    move = Office()
    _ = move.find_a_box_in_the_atrium()
    expect move.ann.send(Server.fetching.list()) fails e and e.kind is :forbidden
    tab = move.ann.open_tab("/")
    expect tab.is_visible("Seen a box?") and not tab.is_visible("To fetch")
    tab.visit("/fetch")
    expect tab.is_visible("That's only for movers and the coordinator.")
  })
}
