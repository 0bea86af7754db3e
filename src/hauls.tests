// "Take them all": which boxes are taken or skipped, and what the mover is told.
import calls { Seen }
import test_server { NetworkMode }
import test_tabs { BrowserTab, css }
import server/scenarios { becomes_true, wait }
import ./account
import ./boxes
import ./load_sheets
import ./logins { sign_in_by_form, signed_in }
import ./main { play }
import ./office { Office }
import ./verdicts

with scenarios

fn take_from_kitchen(move: Office, shown: List<ShownBox>, onto: Onto) -> Haul {
  move.mo.send(Server.hauls.take_all(move.room_id("kitchen"), shown, onto))
}

fn reasons(haul: Haul) -> List<Text> { haul.skipped.map(it => copy it.reason) }

// Boxes 20 and 21 are left in the kitchen by load 1, which is closed, and 22 by load 2, which is
// still open. Box 23 hasn't moved, and load 3 is open and empty. Returns the four ids.
fn leave_three_in_the_kitchen(move: Office) -> List<Text> {
  ids: List<Text> = [20, 21, 22, 23].map(number => move.pack(move.ann, number, "Studio"))
  move.deliver([(ids[0], "kitchen"), (ids[1], "kitchen")])
  move.tick(ids[2], move.start_load())
  move.leave(ids[2], 2, "kitchen")
  expect move.start_load() == 3 and move.to_fetch() == ["kitchen (20, 21, 22)"]
  ids
}

test "only the boxes that were shown are taken, and none if the load has closed" {
  is_closed = each(false, true)
  play(() => {
    move = Office()
    ids = leave_three_in_the_kitchen(move)
    shown = move.first_room_shown()
    move.confirm(ids[1])
    move.see(23, "kitchen")
    if is_closed {
      move.close(3)
      expect take_from_kitchen(move, shown, :open_load(3)) fails e
        and e.message == "Load 3 has been closed, so its boxes can't change."
      expect move.numbers_on(3).is_empty() and move.to_fetch() == ["kitchen (20, 22, 23)"]
      return
    }

    expect reasons(take_from_kitchen(move, shown, :open_load(3)))
      == ["Box 21 has been confirmed found.", "Box 22 is already on load 2, which is still open."]
    expect move.numbers_on(3) == [20] and move.to_fetch() == ["kitchen (22, 23)"]
  })
}

test "a box that has moved, gone missing, come home or been removed since is skipped" {
  play(() => {
    move = Office()
    ids = [1, 2, 3, 4, 5].map(number => move.pack(move.ann, number, "Studio"))
    for id in ids { move.report_elsewhere(id, "kitchen") }
    shown = move.first_room_shown()
    move.see(1, "Atrium")
    move.report_missing(ids[1])
    move.give_to(ids[2], "kitchen")
    move.ann.send(Server.boxes.remove(Seen.of(move.box(ids[3]))))

    // Another box takes the number of the one that was removed.
    move.report_elsewhere(move.pack(move.bo, 4, "Studio"), "kitchen")
    haul = take_from_kitchen(move, shown, :new_load("Blue dolly"))
    expect reasons(haul) == [
      "Box 1 is no longer listed under this room.",
      "Box 2 is no longer listed under this room.",
      "Box 3 is no longer listed under this room.",
      "Box 4 has been removed.",
    ]

    expect move.numbers_on(haul.load) == [5]
    expect move.mo.send(Server.load_sheets.get(haul.load)).load.cart == "Blue dolly"
  })
}

test "each box gets one ordinary tick, however often it's asked for, which can be undone singly" {
  play(() => {
    move = Office()
    ids = [1, 2].map(number => move.pack(move.ann, number, "Studio"))
    move.report_elsewhere(ids[0], "kitchen")
    move.see(2, "kitchen")
    wait(1s)
    (shown, load) = (move.first_room_shown(), move.start_load())
    _ = take_from_kitchen(move, shown + shown, :open_load(load))
    expect move.to_fetch().is_empty()

    // It's listed again while it's still on the load.
    move.see(1, "kitchen")
    expect reasons(take_from_kitchen(move, move.first_room_shown(), :open_load(load)))
      == ["Box 1 is already on load 1, which is still open."]
    for id in ids {
      expect move.journey(id).count(step => step == "Ticked onto load 1: mo") == 1
    }

    move.untick(ids[1], load)
    expect move.numbers_on(load) == [1] and move.to_fetch() == ["kitchen (1, 2)"]
  })
}

test "staff can't take boxes, even their own" {
  onto = each(Onto.open_load(3), Onto.new_load(""))
  play(() => {
    move = Office()
    _ = leave_three_in_the_kitchen(move)
    taking = Server.hauls.take_all(move.room_id("kitchen"), move.first_room_shown(), onto)
    expect move.ann.send(taking) fails e and e.kind is :forbidden
  })
}

// ## Through the page

test "the mover is told why each box was skipped" with test_tabs {
  play(() => {
    move = Office()
    ids = leave_three_in_the_kitchen(move)
    tab = move.mo.open_tab("/fetch")
    tab.click("Take them all from kitchen")
    move.confirm(ids[1])
    move.see(23, "kitchen")

    // The list catches up behind the dialog, which keeps to the boxes that he saw.
    expect becomes_true(15s, () => tab.texts(css(".pickup .carton")) == ["20", "22", "23"])
    expect tab.texts(css("dialog h2, dialog strong"))
      == ["Take 3 boxes from kitchen", "A new load", "Load 3", "Load 2"]
    for step in ["Load 3", "Tick onto load 3"] { tab.click(step) }
    expect tab.texts(css(".haul h2, .haul .carton")) == ["1 box ticked onto load 3", "21", "22"]
    expect tab.texts(css(".haul li p"))
      == ["Box 21 has been confirmed found.", "Box 22 is already on load 2, which is still open."]

    tab.click("Done")
    expect tab.texts(css(".stray .carton")) == ["22", "23"] and move.numbers_on(3) == [20]
  })
}

test "a mover whose load has closed is told so, and can start another" with test_tabs {
  play(() => {
    move = Office()
    _ = leave_three_in_the_kitchen(move)
    tab = move.mo.open_tab("/fetch")
    for step in ["Take them all from kitchen", "Load 3"] { tab.click(step) }
    move.close(3)
    tab.click("Tick onto load 3")
    expect tab.is_visible("Load 3 has been closed, so its boxes can't change.")

    tab.click("A new load")
    tab.type("Which cart", "x".repeat(41))
    tab.click("Start a load")
    expect tab.is_visible("Keep this to 40 characters.")
    tab.type("Which cart", "Blue dolly")
    tab.click("Start a load")
    expect move.numbers_on(4) == [20, 21] and tab.is_disabled("Take them all from kitchen")
    tab.click("Open load 4")
    expect tab.address() == "/loads/4" and tab.has_text(css("hgroup"), "Blue dolly · mo")
  })
}

test "if every box is skipped, one message says so, and the new load stays open" with test_tabs {
  play(() => {
    move = Office(room_names: ["Studio", "Kitchen"])
    id = move.pack(move.ann, 1, "Studio")
    move.report_elsewhere(id, "Kitchen")
    tab = move.mo.open_tab("/fetch")
    tab.click("Take them all from Kitchen")
    move.confirm(id)
    tab.click("Start a load")
    expect tab.count(css("dialog")) == 1
    expect tab.texts(css(".haul :is(h2, p)")) == [
      "0 boxes ticked onto load 1",
      "Skipped 1 from Kitchen:",
      "Box 1 has been confirmed found.",
    ]

    tab.click("Done")
    expect tab.count(css("dialog")) == 0
    tab.click("Loads")
    expect tab.texts(css(".tiles :is(a, strong)")) == ["Load 1", "No boxes yet"]
  })
}

test "boxes are taken once and the mover is told, even if the reply is lost or he doesn't wait"
    with test_tabs {
  play(() => {
    move = Office()
    move.report_elsewhere(move.pack(move.ann, 1, "Studio"), "kitchen")
    tab = move.mo.open_tab("/fetch")
    tab.click("Take them all from kitchen")
    tab.set_network(each(:lost_reply(1), :late_request(5s), :repeat(5s)))
    tab.click("Start a load")
    if tab.is_visible("Cancel") { tab.press("escape") }
    wait(45s)
    expect tab.texts(css("dialog h2")) == ["1 box ticked onto load 1"]
    expect move.mo.send(Server.load_sheets.list()).size == 1
  })
}

// ## How long a message stays

// Mo goes to "To fetch", and presses "Take them all" for boxes 1 and 2. Ann then confirms box 2.
fn press_for_two_boxes(move: Office, tab: BrowserTab) {
  ids = [1, 2].map(number => move.pack(move.ann, number, "Studio"))
  for id in ids { move.report_elsewhere(id, "kitchen") }
  for step in ["To fetch", "Take them all from kitchen"] { tab.click(step) }
  move.ann.send(Server.verdicts.confirm_found(move.standing(ids[1])))
}

fn skipped_shown(tab: BrowserTab) -> List<Text> { tab.texts(css(".haul li :is(.carton, p)")) }

test "a mover who presses Back before the answer is told on Loads what was skipped" with test_tabs {
  play(() => {
    move = Office()
    tab = move.mo.open_tab("/loads")
    press_for_two_boxes(move, tab)
    tab.set_network(:late_request(3s))
    tab.click("Start a load")
    tab.back()
    for time in [5s, 1m] {
      wait(time)
      expect tab.address() == "/loads" and tab.texts(css("h1")) == ["Loads"]
      expect skipped_shown(tab) == ["2", "Box 2 has been confirmed found."]
    }

    tab.click("Done")
    expect tab.count(css("dialog")) == 0 and move.numbers_on(1) == [1]
  })
}

test "a skipped box is shown on every screen until it's dismissed, whenever the answer comes"
    with test_tabs {
  set_time_limit(2m)
  network = each(NetworkMode.late_request(3s), :late_reply(3s), :lost_reply(1))
  leaves_after = each(0s, 20s)
  play(() => {
    move = Office()

    // The error page isn't in the frame that the other screens share.
    tab = move.mo.open_tab("/loads/9")
    for step in ["Back to the start", "My boxes"] { tab.click(step) }
    press_for_two_boxes(move, tab)
    tab.set_network(network)
    tab.click("Start a load")
    wait(leaves_after)
    for heading in ["My boxes", "Loads", "There's no load 9."] {
      tab.back()
      wait(20s)
      expect tab.texts(css("h1")) == [heading]
      expect skipped_shown(tab) == ["2", "Box 2 has been confirmed found."]
    }

    tab.click("Done")
    for _ in 0..3 {
      tab.forward()
      expect tab.count(css("dialog")) == 0
    }
  })
}

test "a skipped box is hidden while the mover is signed out, and then shown again" with test_tabs {
  play(() => {
    move = Office()
    tab = move.mo.open_tab("/loads")
    press_for_two_boxes(move, tab)
    tab.click("Start a load")
    tab.back()
    signed_in("mo").send(Server.account.change_password("a-password", "a-longer-one"))
    expect becomes_true(1m, () => tab.is_visible("Your session has ended."))
    expect skipped_shown(tab) == []
    sign_in_by_form(tab, "mo", "a-longer-one")
    expect skipped_shown(tab) == ["2", "Box 2 has been confirmed found."]

    // Following its link dismisses it too.
    tab.click("Open load 1")
    expect tab.address() == "/loads/1" and tab.count(css("dialog")) == 0
  })
}

test "a mover who has left isn't interrupted if nothing was skipped" with test_tabs {
  play(() => {
    move = Office()
    move.report_elsewhere(move.pack(move.ann, 1, "Studio"), "kitchen")
    tab = move.mo.open_tab("/loads")
    for step in ["To fetch", "Take them all from kitchen"] { tab.click(step) }
    tab.set_network(:late_request(3s))
    tab.click("Start a load")
    tab.back()
    wait(5s)
    expect tab.count(css("dialog")) == 0 and move.numbers_on(1) == [1]
  })
}

test "if nothing was skipped, leaving ends the message, and coming back doesn't revive it"
    with test_tabs {
  play(() => {
    move = Office(room_names: ["Studio", "Kitchen"])
    move.report_elsewhere(move.pack(move.ann, 1, "Studio"), "Kitchen")
    tab = move.mo.open_tab("/loads")
    for step in ["To fetch", "Take them all from Kitchen", "Start a load"] { tab.click(step) }
    expect tab.texts(css("dialog h2")) == ["1 box ticked onto load 1"]
    tab.back()
    expect tab.texts(css("h1")) == ["Loads"] and tab.count(css("dialog")) == 0
    tab.forward()
    expect tab.texts(css("h1")) == ["To fetch"] and tab.count(css("dialog")) == 0
  })
}

// ## An answer that comes after an outage

// Box 1 is to fetch from the kitchen, and box 2 from the Atrium. Mo takes the kitchen's onto a new
// load, but loses his signal before the answer. He gives up waiting, and presses "Take them all"
// for the Atrium. `skips` says which of the two boxes are confirmed found just before they're asked
// for.
fn go_on_without_an_answer(move: Office, skips: [Bool]) -> BrowserTab {
  ids = [1, 2].map(number => move.pack(move.ann, number, "Studio"))
  move.report_elsewhere(ids[0], "kitchen")
  move.report_elsewhere(ids[1], "Atrium")
  tab = move.mo.open_tab("/fetch")
  tab.click("Take them all from kitchen")
  if skips[0] { move.confirm(ids[0]) }
  tab.set_network(:lost_reply(1))
  tab.click("Start a load")
  tab.set_network(:offline)
  wait(40s)
  for step in ["Cancel", "Take them all from Atrium"] { tab.click(step) }
  if skips[1] { move.confirm(ids[1]) }
  tab
}

test "each answer gets a message, which waits only for an earlier one of its own kind"
    with test_tabs {
  set_time_limit(2m)
  skips = [each(false, true), each(false, true)]
  play(() => {
    tab = go_on_without_an_answer(Office(), skips)
    tab.click("Start a load")
    tab.set_network(:ok)
    wait(1m)

    taken = skips.map(is_skipped => if is_skipped { "0 boxes" } else { "1 box" })
    said: List<Text> = ["{taken[0]} ticked onto load 1", "{taken[1]} ticked onto load 2"]
    shown = tab.texts(css("dialog h2"))
    expect shown.sorted() == if skips[0] == skips[1] { said[..1].sorted() } else { said.sorted() }
    front = tab.texts(css("dialog:focus-within h2"))
    tab.press("escape")
    expect tab.texts(css("dialog h2")) == said.filter(it => not front.has(it))
    tab.click("Done")
    expect tab.count(css("dialog")) == 0
  })
}

test "an answer closes the next room's choice of load only if it skipped nothing" with test_tabs {
  skips = each(false, true)
  play(() => {
    tab = go_on_without_an_answer(Office(), [skips, false])
    tab.set_network(:ok)
    wait(1m)
    tab.click("Done")
    expect tab.is_visible("Take 1 box from Atrium") == skips
  })
}
