import calls { Edit }
import test_tabs { css }
import server/scenarios { becomes_true, wait }
import ./boxes { Label }
import ./main { play }
import ./office { Office }

with scenarios

test "an owner confirms one box, reports another missing, and sees its journey" with test_tabs {
  play(() => {
    move = Office()
    ids = [1, 2, 3].map(number => move.pack(move.ann, number, "Studio"))
    tab = move.ann.open_tab("/my-boxes")
    move.deliver([(ids[0], "Studio"), (ids[1], "Atrium")])
    expect becomes_true(
      15s,
      () => tab.texts(css(".stage")) == ["Delivered", "In the wrong room", "Packed"],
    )
    expect tab.texts(css(".boxes small"))
      == ["Left in Studio from load 1", "Left in Atrium from load 1", "Not ticked onto any load"]

    tab.click("Found it: box 1")
    expect tab.is_visible("1 of 3 found")
    tab.click("It's missing: box 2")
    expect tab.address() == "/box/{ids[1]}"

    // Bringing it to the right room doesn't end the report. Only its owner's word does.
    wait(1m)
    move.deliver([(ids[1], "Studio")])
    expect becomes_true(15s, () => tab.is_visible("Left in Studio from load 2"))
    expect tab.texts(css(".stage")) == ["Missing"]
    expect tab.texts(css(".journey strong")) == [
      "Packed", "Ticked onto load 1", "Left in Atrium", "Reported missing", "Ticked onto load 2",
      "Left in Studio",
    ]
    expect tab.texts(css(".journey .who")) == ["ann", "mo", "mo", "ann", "mo", "mo"]

    tab.click("Found it: box 2")
    expect move.box(ids[1]).stage is :found
    tab.click("Take that back")
    expect move.box(ids[1]).stage is :delivered
  })
}

test "only its owner or the coordinator gives a verdict on a box" with test_tabs {
  play(() => {
    move = Office()
    id = move.pack(move.ann, 1, "Studio")
    expect not move.mo.open_tab("/box/{id}").is_visible("Found it: box 1")
    seen = move.standing(id)
    for call in [
      Server.verdicts.confirm_found(seen),
      Server.verdicts.report_missing(seen),
      Server.verdicts.report_elsewhere(seen, move.room_id("Atrium")),
      Server.verdicts.take_back(seen),
    ] {
      expect move.mo.send(call) fails e
        and e.message == "Only the box's owner or the coordinator can do that."
      expect move.bo.send(call) fails e and e.kind is :not_found
      expect scenarios.anonymous().send(call) fails e and e.kind is :signed_out
    }

    move.coordinator.open_tab("/box/{id}").click("Found it: box 1")
    expect move.box(id).stage is :found
  })
}

test "a report from a screen that's behind doesn't undo a confirmation" {
  play(() => {
    move = Office()
    id = move.pack(move.ann, 1, "Studio")
    late_report = Server.verdicts.report_missing(move.standing(id))
    move.confirm(id)
    expect move.ann.send(late_report) fails e and e.message.contains("has just changed box 1")
    expect move.box(id).stage is :found
  })
}

test "a box that's found can't be loaded again or given to another room" {
  play(() => {
    move = Office()
    id = move.pack(move.ann, 1, "Studio")
    move.confirm(id)
    expect move.tick(id, move.start_load()) fails e
      and e.message == "Box 1 has been confirmed found."

    label = Label { number: 1, room_id: move.room_id("Studio") }
    change = Edit.of(label, Label { ..label, room_id: move.room_id("Atrium") })
    expect move.ann.send(Server.boxes.relabel(id, change)) fails e
      and e.message.contains("Take that back")
  })
}
