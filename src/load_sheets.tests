// The loads, through the page.
import test_tabs { css }
import server/scenarios { becomes_true, wait }
import ./main { play }
import ./office { Office }

with scenarios

test "a mover starts a load, finds boxes and ticks them onto it" with test_tabs {
  play(() => {
    move = Office()
    (mugs, files) = (move.pack(move.ann, 31, "Studio"), move.pack(move.bo, 4, "Atrium"))
    _ = move.pack(move.ann, 13, "kitchen")
    tab = move.mo.open_tab("/")
    tab.type("Which cart", "Blue dolly")
    tab.click("Start a load")
    expect tab.address() == "/loads/1" and tab.has_text(css("hgroup"), "Blue dolly · mo")
    expect tab.texts(css(".ticks .carton")) == ["4", "13", "31"]

    for (typed, number) in [("3", "31"), ("BO", "4"), ("kit", "13")] {
      tab.type("Find a box", typed)
      expect tab.texts(css(".ticks .carton")) == [number]
      tab.click("Box {number}")
    }

    tab.type("Find a box", "")
    tab.click("Box 4")
    expect move.box(mugs).stage is :on_cart and move.box(files).stage is :packed
  })
}

test "a checklist only offers a delivered box to a search, even if it has been seen astray"
    with test_tabs {
  play(() => {
    move = Office(room_names: ["Studio", "Kitchen"])
    move.deliver([(move.pack(move.ann, 1, "Studio"), "Studio")])
    move.see(1, "Kitchen")
    tab = move.mo.open_tab("/loads/{move.start_load()}")
    expect tab.is_visible("No boxes are waiting to be moved.")
    tab.type("Find a box", "9")
    expect tab.is_visible("No box matches that.")
    tab.type("Find a box", "1")
    expect tab.texts(css(".ticks .carton")) == ["1"]
  })
}

test "a mover who is beaten to a box is told where it is, and the tick goes back" with test_tabs {
  play(() => {
    move = Office()
    (id, first, second) = (move.pack(move.ann, 7, "Studio"), move.start_load(), move.start_load())
    tab = move.coordinator.open_tab("/loads/{second}")
    tab.set_network(:late_request(2s))
    tab.click("Box 7")
    expect tab.is_checked("Box 7")
    move.tick(id, first)
    expect becomes_true(20s, () => tab.is_disabled("Box 7") and not tab.is_checked("Box 7"))
    expect tab.is_visible("Box 7 is already on load 1, which is still open.")
  })
}

test "a load is started once, whatever the network does" with test_tabs {
  play(() => {
    move = Office()
    tab = move.mo.open_tab("/loads")
    tab.set_network(each(:lost_request(1), :lost_reply(1), :repeat(5s)))
    tab.click("Start a load")
    wait(45s)
    expect move.mo.send(Server.load_sheets.list()).size == 1 and tab.address() == "/loads/1"
  })
}

test "the list counts each load's own boxes and drops, newest first" with test_tabs {
  play(() => {
    move = Office()
    ids = [1, 2, 3].map(number => move.pack(move.ann, number, "Studio"))
    (first, empty, third, _) =
      (move.start_load(), move.start_load(), move.start_load(), move.start_load())
    for id in ids { move.tick(id, first) }
    move.leave(ids[0], first, "Atrium")
    move.close(first, unrecorded: [2, 3])
    move.close(empty)
    for id in ids[1..] { move.tick(id, third) }
    move.leave(ids[1], third, "Studio")

    tab = move.mo.open_tab("/loads")
    expect tab.texts(css("li a")) == ["Load 4", "Load 3", "Load 1"]
    expect tab.texts(css("li strong")) == ["No boxes yet", "1 of 2 dropped off", "3 boxes"]
    expect tab.is_visible("2 with no room")

    // Box 2 has been delivered, so it isn't offered again.
    tab.click("Load 4")
    expect tab.texts(css(".ticks .carton")) == ["1", "3"] and tab.is_disabled("Box 3")
    expect move.ann.open_tab("/loads").is_visible("That's only for movers and the coordinator.")
  })
}

test "a mover records each box's room, undoes a slip, and is warned before closing" with test_tabs {
  play(() => {
    move = Office()
    load = move.start_load()
    ids = [(9, "Studio"), (5, "Atrium"), (2, "Studio")].map(
      ((number, room)) => move.pack(move.ann, number, room)
    )
    for id in ids { move.tick(id, load) }
    tab = move.mo.open_tab("/loads/1")
    expect tab.texts(css(".drops h2, .drops .carton"))
      == ["For Atrium", "5", "For Studio", "2", "9"]

    for step in [
      "Left here: box 9", "Left here: box 2", "Undo box 2", "Elsewhere: box 5", "kitchen",
    ] {
      tab.click(step)
    }

    expect tab.texts(css(".drops .badge")) == ["Left in kitchen", "Left in Studio"]
    expect tab.texts(css(".drops .is-wrong_room")) == ["Left in kitchen"]
    expect tab.is_visible("Load the cart (3)") and tab.is_visible("Drop off (2 of 3)")

    tab.click("Close load")
    expect tab.has_text(css("dialog"), "No room is recorded for box 2.")
    tab.click("Close it anyway")
    expect ids.map(id => move.box(id).stage) == [:delivered, :wrong_room, :unrecorded]
  })
}

test "an old load still shows where it left a box that has moved on" with test_tabs {
  play(() => {
    move = Office()
    id = move.pack(move.ann, 1, "Studio")
    for room in ["Atrium", "Studio"] { move.deliver([(id, room)]) }
    expect move.mo.open_tab("/loads/1").texts(css(".drops .badge")) == ["Left in Atrium"]
  })
}

test "on a phone, a badge doesn't squeeze the text of a row in the checklist" with test_tabs {
  play(() => {
    move = Office()
    ids = [1, 2].map(number => move.pack(move.ann, number, "Studio"))
    move.deliver([(ids[0], "Room 10")])
    tab = move.mo.open_tab("/loads/{move.start_load()}")
    tab.resize(340, 700)
    expect tab.texts(css(".ticks .stage")) == ["In the wrong room"]

    // Box 2 has no badge, and each piece of its text takes one line.
    for piece in ["strong", "small"] {
      heights = tab.bounding_boxes(css(".ticks {piece}")).map(it => it.height)
      expect heights.size == 2 and heights[0] == heights[1]
    }
  })
}
