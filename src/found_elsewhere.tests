// A box that its owner or the coordinator finds in a room that isn't its own.
import server/scenarios { kill, move_clock, start }
import ./box_details
import ./main { play }
import ./office { Office }
import ./searches { Spot }
import ./verdicts

with scenarios

test "finding a box elsewhere ends its search and sighting, and taking that back revives neither" {
  play(() => {
    move = Office()
    (id, other) = (move.pack(move.ann, 1, "Studio"), move.pack(move.bo, 2, "Atrium"))
    move.deliver([(id, "Studio"), (other, "Atrium")])
    move.report_missing(id)
    spot = Spot { box_id: id, load: 1, room_id: move.room_id("Atrium") }
    move.ann.send(Server.searches.set_searched(spot, true))
    move.see(1, "kitchen")

    move.ann.send(Server.verdicts.report_elsewhere(move.standing(id), move.room_id("Room 2")))
    kill()
    start([])
    box = move.box(id)
    expect box.stage is :elsewhere and box.found_in == "Room 2" and box.left_in == "Studio"
    expect box.seen_in is none and move.mo.send(Server.searches.missing()).is_empty()
    expect move.journey(id)
      == ["Packed: ann", "Ticked onto load 1: mo", "Left in Studio: mo", "Found in Room 2: ann"]
    expect not move.is_complete("Studio")

    move.take_back(id)
    expect move.box(id).stage is :delivered and move.box(id).seen_in is none
    move.report_missing(id)
    search = move.ann.send(Server.box_details.get(id)).search else panic("it's missing")
    expect search.rooms.size == 1 and search.rooms[0].searched_by is none
  })
}

test "whatever is said next replaces a find, and only then can its room be removed" {
  next = each("kitchen", "missing", "found", "taken back")
  play(() => {
    move = Office()
    id = move.pack(move.ann, 1, "Studio")
    move.report_elsewhere(id, "Room 2")
    expect move.remove_room("Room 2") fails e and e.message.starts_with("Room 2 can't be removed")
    match next {
      "kitchen" => move.report_elsewhere(id, "kitchen")
      "missing" => move.report_missing(id)
      "found" => move.confirm(id)
      else => move.take_back(id)
    }

    expect move.journey(id)[1..] == match next {
      "kitchen" => ["Found in kitchen: Coordinator"]
      "missing" => ["Reported missing: Coordinator"]
      "found" => ["Confirmed found: Coordinator"]
      else => List<Text>()
    }

    move.remove_room("Room 2")
  })
}

test "a box isn't found elsewhere in its own room, in one that has gone, or once it's confirmed" {
  play(() => {
    move = Office()
    id = move.pack(move.ann, 1, "Studio")
    expect move.report_elsewhere(id, "Studio") fails e
      and e.message == "Box 1 belongs in that room. If it's there, confirm it found."
    move.remove_room("Atrium")
    expect move.report_elsewhere(id, "Atrium") fails e
      and e.message == "That room has been removed. Choose another."
    move.confirm(id)
    expect move.report_elsewhere(id, "kitchen") fails e
      and e.message == "Box 1 has been confirmed found. Take that back first."
    expect move.box(id).stage is :found
  })
}

test "a screen that's behind can't replace a find that it hasn't shown" {
  play(() => {
    move = Office()
    id = move.pack(move.ann, 1, "Studio")
    if each(false, true) { move.report_elsewhere(id, "Atrium") }
    seen = move.standing(id)
    move.report_elsewhere(id, "kitchen")
    for call in [
      Server.verdicts.report_elsewhere(seen, move.room_id("Room 2")),
      Server.verdicts.confirm_found(seen),
      Server.verdicts.take_back(seen),
    ] {
      expect move.ann.send(call) fails e and e.message.contains("has just changed box 1")
    }

    expect move.box(id).found_in == "kitchen"
  })
}

test "a box that's given to the room where it was found is delivered, until it's given back" {
  play(() => {
    move = Office()
    id = move.pack(move.ann, 1, "Studio")
    move.report_elsewhere(id, "Atrium")
    move.give_to(id, "Atrium")
    expect move.box(id).stage is :delivered and not move.is_complete("Atrium")
    move.give_to(id, "Studio")
    expect move.box(id).stage is :elsewhere
  })
}

test "a find is overridden until every later tick is undone, and keeps its room meanwhile" {
  play(() => {
    move = Office()
    id = move.pack(move.ann, 1, "Studio")
    move.report_elsewhere(id, "kitchen")
    move.deliver([(id, "Atrium")])
    load = move.start_load()
    move.tick(id, load)
    move.untick(id, load)
    expect move.box(id).stage is :wrong_room and move.box(id).found_in is none
    expect move.remove_room("kitchen") fails e and e.message.contains("can't be removed")

    // It can turn up in the same room again.
    move.report_elsewhere(id, "kitchen")
    expect move.box(id).stage is :elsewhere
  })
}

test "an earlier tick or a drop-off doesn't override a find, even if the clock is put back" {
  step = each(0s, -30s, -1h)
  play(() => {
    move = Office()
    (id, load) = (move.pack(move.ann, 1, "Studio"), move.start_load())
    move.tick(id, load)
    move_clock(step)
    move.report_elsewhere(id, "kitchen")
    expect move.box(id).stage is :elsewhere

    // Ticking it back onto the same load is a later tick.
    move.untick(id, load)
    expect move.box(id).stage is :elsewhere
    move_clock(step)
    move.tick(id, load)
    expect move.box(id).stage is :on_cart

    move.report_elsewhere(id, "kitchen")
    move.leave(id, load, "Studio")
    expect move.box(id).stage is :elsewhere and move.box(id).found_in == "kitchen"
  })
}
