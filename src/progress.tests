import test_tabs { css }
import server/scenarios { becomes_true }
import ./main { play }
import ./office { Office }

with scenarios

test "the coordinator sees which rooms are complete, and where every box stands" with test_tabs {
  play(() => {
    move = Office()
    names = ["Studio", "Studio", "Atrium", "Atrium", "kitchen", "Room 2", "Room 2", "Room 2"]
    ids = List.filled_by(names.size, i => move.pack(move.ann, i + 1, names[i]))
    move.deliver([(ids[0], "Studio"), (ids[4], "kitchen"), (ids[5], "Studio")])
    for id in ids[..3] { move.confirm(id) }
    move.report_missing(ids[3])
    move.tick(ids[6], move.start_load())

    // The kitchen's box is only delivered, and the stray in the Studio isn't that room's.
    tab = move.coordinator.open_tab("/")
    expect tab.is_visible("1 of 4 complete")
    expect tab.texts(css("#complete h3")) == ["Studio"]
      and tab.texts(css("#unused h3")) == ["Room 10"]
    expect tab.texts(css("#waiting h3")) == ["Atrium", "kitchen", "Room 2"]
    expect tab.texts(css(".room .badge"))
      == ["1 of 2 found", "0 of 1 found", "0 of 3 found", "2 of 2 found"]
    expect tab.texts(css(".legend dt"))
      == ["Found", "Delivered", "On a cart", "Packed", "In the wrong room", "Missing"]
    expect tab.texts(css(".legend dd")) == ["3", "1", "1", "1", "1", "1"]
    expect (tab.attribute(css(".stage-bar .is-found"), "style") else "").contains("flex-grow: 3")
    expect tab.texts(css(".pieces .is-found")) == ["3", "1", "2"]
    expect tab.texts(css(".pieces .is-missing")) == ["4"]
  })
}

test "a room is complete when its last box is confirmed, until another is packed" with test_tabs {
  play(() => {
    move = Office()
    _ = move.pack(move.ann, 1, "Studio")
    tab = move.coordinator.open_tab("/rooms")
    tab.click("Studio")
    tab.click("Found it: box 1")
    tab.click("Rooms")
    expect tab.is_visible("1 of 1 complete")
    _ = move.pack(move.bo, 2, "Studio")
    expect becomes_true(15s, () => tab.is_visible("0 of 1 complete"))
  })
}

test "a room's screen says whose each box is" with test_tabs {
  play(() => {
    move = Office()
    _ = (move.pack(move.ann, 2, "Studio"), move.pack(move.bo, 1, "Studio"))
    tab = move.coordinator.open_tab("/rooms/{move.room_id("Studio")}")
    expect tab.texts(css(".boxes strong")) == ["bo's box", "ann's box"]
  })
}
