import calls { Edit, Seen }
import server/access_test { Customer }
import server/scenarios { TestClient, anonymous }
import server/two_worlds
import ./boxes { Label }
import ./loads { Closing, Drop }
import ./logins { invited, joined, signed_in }
import ./main { play }
import ./office { Office }
import ./people
import ./rooms { RoomDetails }
import ./searches { Spot }
import ./verdicts

// This finds every export by itself. It fails if one lets someone see or change what's another's,
// or use what's only for a higher role.
test "each route keeps users apart" with scenarios {
  set_time_limit(5m)
  access_test.run(play, set_up_users, [
    :shared("/_calls/account/join"),
    :shared("/_calls/reset/*"),
    :shared("/_calls/rooms/list"),
    :shared("/_calls/sightings/report"),
    :shared_input("POST /_calls/searches/set_searched", "room_id"),  // Rooms are everyone's.
    :shared_input("POST /_calls/verdicts/report_elsewhere", "room_id"),
    :shared_reply("/_calls/boxes/next_number"),
  ])
}

// This plays a scene twice, changing only a secret, and fails if any route then sends an outsider
// something different.
test "only the coordinator can tell what someone's email address is" with scenarios {
  set_time_limit(5m)
  two_worlds.run(play, worlds => {
    (coordinator, (bo, _)) = (signed_in("coordinator"), invited("bo", :mover))
    spot = start_a_search(coordinator)
    outsiders = [copy bo, anonymous()]
    _ = worlds.secretly_either(
      owner: coordinator,
      outsiders: outsiders,
      () => coordinator.post_call(Server.people.invite("Ann", "ann@example.com", :staff)),
      () => coordinator.post_call(Server.people.invite("Ann", "amy@example.com", :staff)),
    )

    // Its box, load and room have to agree, so the test can't make this call up.
    ticking = Server.searches.set_searched(spot, true)
    statuses = outsiders.map(outsider => outsider.post_call(ticking).status())
    expect statuses == [200, 401]
  })
}

// The coordinator loses a box of their own.
fn start_a_search(coordinator: TestClient) -> Spot {
  room_id = coordinator.send(Server.rooms.add(RoomDetails { name: "Den", floor: "" }))
  load = coordinator.send(Server.loads.start(""))
  ids = [1, 2].map(number => coordinator.send(Server.boxes.add(Label { number, room_id }, "")))
  for id in ids { coordinator.send(Server.loads.set_aboard(id, load, true)) }
  companion = Drop { load, box_id: ids[1], room_id: none }
  coordinator.send(Server.loads.record_room(Seen.of(companion), room_id))
  standing = coordinator.send(Server.boxes.mine())[0].standing
  coordinator.send(Server.verdicts.report_missing(Seen.of(standing)))
  Spot { box_id: ids[0], load, room_id }
}

test "only its owner can tell what's in a box" with scenarios {
  set_time_limit(5m)
  two_worlds.run(play, worlds => {
    move = Office()
    id = move.pack(move.ann, 1, "Studio")
    outsiders = [copy move.coordinator, copy move.mo, copy move.bo]
    _ = worlds.secretly_either(
      owner: move.ann,
      outsiders: outsiders,
      () => move.ann.post_call(Server.boxes.set_contents(id, Edit.of("", "Diaries"))),
      () => move.ann.post_call(Server.boxes.set_contents(id, Edit.of("", "Letters"))),
    )

    guess = Server.boxes.set_contents(id, Edit.of("Diaries", "Pens"))
    for outsider in outsiders { _ = outsider.post_call(guess) }
  })
}

// This is called for each of two members of staff, on one server.
fn set_up_users(name: Str) -> Customer {
  (user, signed_out, coordinator) = (joined(name), joined("old-{name}"), signed_in("coordinator"))
  expect signed_out.post("/_calls/sign_out", "").status() == 204
  (mover, _) = invited("mover-{name}", :mover)
  (leaver, leaver_id) = invited("left-{name}", :mover)
  number = 1 + (access_test.names.find(name) else 0)
  room_id = coordinator.send(Server.rooms.add(RoomDetails { name: "Room {number}", floor: "" }))
  label = Label { number, room_id }
  box_id = user.send(Server.boxes.add(label, "{name}'s books"))
  _ = user.send(Server.boxes.relabel(box_id, Edit.of(label, Label { ..label, is_fragile: true })))

  load = mover.send(Server.loads.start("Cart"))
  mover.send(Server.loads.set_aboard(box_id, load, true))
  mover.send(Server.loads.record_room(Seen.of(Drop { load, box_id, room_id: none }), room_id))
  mover.send(Server.loads.close(Seen.of(Closing { load, unrecorded: [] })))
  hall_id = coordinator.send(Server.rooms.add(RoomDetails { name: "Hall {number}", floor: "" }))
  standing = user.send(Server.boxes.mine())[0].standing
  user.send(Server.verdicts.report_elsewhere(Seen.of(standing), hall_id))
  user.send(Server.verdicts.report_missing(Seen.of(user.send(Server.boxes.mine())[0].standing)))
  user.send(Server.searches.set_searched(Spot { box_id, load, room_id }, true))

  // This one stays off the loads, so that it can be removed.
  _ = user.send(Server.boxes.add(Label { number: number + 10, room_id }, "{name}'s mugs"))
  user.send(Server.boxes.remove(Seen.of(user.send(Server.boxes.mine())[1].box)))
  Customer {
    people: [user],
    staff: [copy coordinator, copy mover],
    staff_only: only_for_the_crew,
    refused: [(signed_out, "/_calls/account/me"), (mover, not_for_movers)],
    leavers: [(leaver, coordinator.new_call(Server.people.set_disabled(leaver_id, true)))],
  }
}

const only_for_the_crew: List<Text> = [
  "/_calls/boxes/list", "/_calls/fetching/*", "/_calls/hauls/*", "/_calls/load_sheets/*",
  "/_calls/loads/*", "/_calls/people/*", "/_calls/progress/*", "/_calls/rooms/add",
  "/_calls/rooms/update", "/_calls/rooms/remove", "/_calls/searches/missing",
]

const not_for_movers =
  "/_calls/people/* /_calls/progress/* /_calls/rooms/* except /_calls/rooms/list"
