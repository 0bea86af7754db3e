import server/scenarios
import ./boxes
import ./main { play }
import ./office { Office }

with scenarios

test "a box goes onto a cart and into a room, and its stage follows" {
  play(() => {
    move = Office()
    (id, load) = (move.pack(move.ann, 1, "Studio"), move.start_load())
    expect move.box(id).stage is :packed
    move.tick(id, load)
    expect move.box(id).stage is :on_cart
    move.leave(id, load, "Atrium")
    move.close(load)
    expect move.box(id).stage is :wrong_room and move.box(id).left_in == "Atrium"

    // A tick that's taken back leaves no trace.
    second = move.start_load()
    move.tick(id, second)
    move.untick(id, second)
    expect move.box(id).stage is :wrong_room and move.box(id).load == 1

    move.tick(id, second)
    move.leave(id, second, "Studio")
    expect move.box(id).stage is :delivered and move.box(id).load == 2
    expect move.ann.send(Server.boxes.remove(Seen.of(move.box(id)))) fails e
      and e.message == "Box 1 has been on a load, so it can't be removed."
  })
}

test "a box can't go on a second load until its first is closed, even once it's in a room" {
  play(() => {
    move = Office()
    (id, first, second) = (move.pack(move.ann, 7, "Studio"), move.start_load(), move.start_load())
    refusal = "Box 7 is already on load 1, which is still open."
    move.tick(id, first)
    expect move.tick(id, second) fails e and e.message == refusal

    // Unticking it from the wrong load doesn't free it.
    move.untick(id, second)
    move.leave(id, first, "Atrium")
    expect move.tick(id, second) fails e and e.message == refusal
    move.close(first)
    move.tick(id, second)
  })
}

test "a screen that's behind can't overwrite a room, untick its box or close over a new box" {
  play(() => {
    move = Office()
    (id, load) = (move.pack(move.ann, 1, "Studio"), move.start_load())
    move.tick(id, load)
    expect move.close(load) fails e and e.message.contains("has just changed this load")
    move.leave(id, load, "Studio")
    expect move.leave(id, load, "Atrium") fails e and e.message.contains("where box 1 was left")
    expect move.untick(id, load) fails e
      and e.message == "Box 1 has been left in a room. Undo that first."
    expect move.box(id).left_in == "Studio"
  })
}

test "a closed load's boxes can't change, but a forgotten room can still be recorded" {
  play(() => {
    move = Office()
    (id, other) = (move.pack(move.ann, 1, "Studio"), move.pack(move.ann, 2, "Studio"))
    load = move.start_load()
    move.tick(id, load)
    move.close(load, unrecorded: [1])
    expect move.box(id).stage is :unrecorded

    refusal = "Load 1 has been closed, so its boxes can't change."
    expect move.tick(other, load) fails e and e.message == refusal
    expect move.untick(id, load) fails e and e.message == refusal
    expect move.leave(other, load, "Studio") fails e and e.message == "Box 2 isn't on load 1."
    move.leave(id, load, "Studio")
    expect move.box(id).stage is :delivered
  })
}

test "staff can't work a load, even for their own box" {
  play(() => {
    move = Office()
    (box_id, load) = (move.pack(move.ann, 1, "Studio"), move.start_load())
    expect move.ann.send(Server.loads.start("")) fails e and e.kind is :forbidden
    for call in [
      Server.loads.set_aboard(box_id, load, true),
      Server.loads.record_room(Seen.of(Drop { load, box_id, room_id: none }), none),
      Server.loads.close(Seen.of(Closing { load, unrecorded: [] })),
    ] {
      expect move.ann.send(call) fails e and e.kind is :forbidden
    }
  })
}
