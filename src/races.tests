// People acting at once. The store makes one change at a time, so a race comes down to the order of
// its calls. `simulate` only samples those, so each test also forces every one.
import calls { Edit, Seen }
import tasks
import server/scenarios { Reply, wait }
import ./box_details
import ./boxes { Label }
import ./hauls
import ./loads { Closing }
import ./logins { invited }
import ./main { play }
import ./office { Office }
import ./searches { Spot }
import ./sightings
import ./verdicts

with scenarios

// `places` says when each caller sets off, counting from 0, and `gap` is the time between them.
data Race { places: List<Int>, gap: Duration }

// With this much of a start, a call is sure to be taken first. With less, the calls overlap.
const clear_lead = 200ms

// The test is run once for each order of its callers, at each gap.
fn Race.new(callers: Int) -> Race {
  var places = List<Int>()
  for place in 0..callers { places.insert(each(0..place + 1), place) }
  Race { places, gap: each(0ms, 1ms, clear_lead) }
}

fn Race.run(self, call: concurrent fn(Int) -> Reply) -> List<Reply> {
  simulate(only: [], () => {
    tasks.map_index(@places.size, i => {
      wait(@gap * @places[i])
      call(i)
    })
  })
}

// Expects just one call to have worked, and returns whose it was.
fn Race.winner(self, replies: [Reply]) -> Int {
  expect replies.count(reply => reply.status() == 200) == 1
  winner = replies.find_where(reply => reply.status() == 200) else panic("one has worked")
  if @gap == clear_lead { expect @places[winner] == 0 }
  winner
}

test "of three people who take one number at once, just one gets it" {
  set_time_limit(5m)
  race = Race(3)
  play(() => {
    move = Office()
    owners = [copy move.ann, copy move.bo, copy move.mo]
    adding = Server.boxes.add(Label { number: 5, room_id: move.room_id("Studio") }, "")
    replies = race.run(i => owners[i].post_call(adding))
    expect replies.count(reply => reply.contains("There's already a box 5.")) == 2
    expect owners[race.winner(replies)].send(Server.boxes.mine()).size == 1
    expect move.mo.send(Server.boxes.list()).size == 1
  })
}

test "of two movers who tick one box onto their own loads at once, just one gets it" {
  race = Race(2)
  play(() => {
    move = Office()
    id = move.pack(move.ann, 7, "Studio")
    crew = [copy move.mo, copy move.coordinator]
    numbers = [move.start_load(), move.start_load()]
    replies = race.run(i => crew[i].post_call(Server.loads.set_aboard(id, numbers[i], true)))
    winner = race.winner(replies)
    expect move.box(id).load == numbers[winner]
    expect replies[1 - winner].contains("is already on load {numbers[winner]}")
  })
}

test "if one mover ticks a box as another closes its load, one of them is refused" {
  race = Race(2)
  play(() => {
    move = Office()
    (id, load) = (move.pack(move.ann, 1, "Studio"), move.start_load())
    crew = [copy move.mo, copy move.coordinator]
    closing = Closing { load, unrecorded: [] }
    requests = [Server.loads.set_aboard(id, load, true), Server.loads.close(Seen.of(closing))]
    winner = race.winner(race.run(i => crew[i].post_call(requests[i])))
    expect move.box(id).stage == if winner == 0 { :on_cart } else { :packed }
  })
}

test "of two verdicts at once, the one that stands is the one that was accepted" {
  race = Race(2)
  play(() => {
    move = Office()
    id = move.pack(move.ann, 1, "Studio")
    (judges, seen) = ([copy move.coordinator, copy move.ann], move.standing(id))
    requests = [Server.verdicts.confirm_found(seen), Server.verdicts.report_missing(seen)]
    winner = race.winner(race.run(i => judges[i].post_call(requests[i])))
    expect move.box(id).stage == if winner == 0 { :found } else { :missing }
  })
}

test "if an owner removes a box as a mover ticks it, one of them is refused" {
  race = Race(2)
  play(() => {
    move = Office()
    (id, load) = (move.pack(move.ann, 1, "Studio"), move.start_load())
    callers = [copy move.ann, copy move.mo]
    requests = [Server.boxes.remove(Seen.of(move.box(id))), Server.loads.set_aboard(id, load, true)]
    if race.winner(race.run(i => callers[i].post_call(requests[i]))) == 0 {
      expect move.mo.send(Server.boxes.list()).is_empty()
    } else {
      expect move.box(id).stage is :on_cart
    }
  })
}

test "two searchers who tick rooms off at once both keep their ticks" {
  race = Race(2)
  play(() => {
    move = Office()
    ids = [1, 2, 3].map(number => move.pack(move.ann, number, "Studio"))
    move.deliver([(ids[0], "Studio"), (ids[1], "Atrium"), (ids[2], "kitchen")])
    move.report_missing(ids[0])
    searchers = [copy move.ann, copy move.mo]
    spots =
      ["Atrium", "kitchen"].map(it => Spot { box_id: ids[0], load: 1, room_id: move.room_id(it) })
    _ = race.run(i => searchers[i].post_call(Server.searches.set_searched(spots[i], true)))
    search = move.ann.send(Server.box_details.get(ids[0])).search else panic("it's missing")
    expect search.rooms.map(lead => lead.searched_by else "") == ["ann", "mo"]
  })
}

test "of two movers who take a room's boxes at once, each is told what they didn't get" {
  race = Race(2)
  play(() => {
    move = Office()
    ids = [1, 2, 3, 4, 5].map(number => move.pack(move.ann, number, "Studio"))
    move.deliver(ids.map(id => (copy id, Text("kitchen"))))
    (movers, shown) = ([copy move.mo, invited("mi", :mover).0], move.first_room_shown())
    numbers = [move.start_load(), move.start_load()]
    requests =
      numbers.map(it => Server.hauls.take_all(move.room_id("kitchen"), shown, :open_load(it)))
    replies = race.run(i => movers[i].post_call(requests[i]))

    taken = numbers.map(load => move.numbers_on(load))
    expect (taken[0] + taken[1]).sorted() == [1, 2, 3, 4, 5] and move.to_fetch().is_empty()
    for i, reply in replies {
      expect reply.status() == 200
      for number in 1..=5 {
        is_told = reply.contains("Box {number} is already on load {numbers[1 - i]}")
        expect is_told == not taken[i].has(number)
      }
    }
  })
}

test "if one mover takes a room's boxes as another closes the load, one of them is refused" {
  race = Race(2)
  play(() => {
    move = Office()
    for number in [1, 2] {
      move.report_elsewhere(move.pack(move.ann, number, "Studio"), "kitchen")
    }

    (shown, load) = (move.first_room_shown(), move.start_load())
    taking = Server.hauls.take_all(move.room_id("kitchen"), shown, :open_load(load))
    closing = Server.loads.close(Seen.of(Closing { load, unrecorded: [] }))
    replies = race.run(i => {
      if i == 0 { move.mo.post_call(taking) } else { move.coordinator.post_call(closing) }
    })

    expect move.numbers_on(load).size == if race.winner(replies) == 0 { 2 } else { 0 }
  })
}

test "of three people who send a box's own room at once, one confirms it, and no sighting stays" {
  set_time_limit(5m)
  race = Race(3)
  play(() => {
    move = Office()
    ids = move.deliver_three()
    senders = [copy move.ann, copy move.coordinator, copy move.mo]
    sending = Server.sightings.report(1, move.room_id("Studio"))
    replies = race.run(i => senders[i].post_call(sending))
    expect replies.all(reply => reply.status() == 200)
    expect replies[..2].count(reply => reply.contains("already_confirmed")) == 1
    first = if replies[0].contains("already_confirmed") { "Coordinator" } else { "ann" }
    expect move.journey(ids[0])[3..] == ["Confirmed found: {first}"]
  })
}

test "a box that's given to another room as its old one is sent isn't confirmed for the new one" {
  race = Race(2)
  play(() => {
    move = Office()
    ids = move.deliver_three()
    label = Label { number: 1, room_id: move.room_id("Studio") }
    giving = Server.boxes.relabel(ids[0], Edit.of(label, Label {
      ..label,
      room_id: move.room_id("kitchen"),
    }))

    sending = Server.sightings.report(1, move.room_id("Studio"))
    replies = race.run(i => {
      if i == 0 { move.ann.post_call(giving) } else { move.coordinator.post_call(sending) }
    })

    box = move.box(ids[0])
    expect replies[1].status() == 200
    if replies[0].status() == 200 {
      expect box.room.name == "kitchen" and box.stage is :wrong_room and box.seen_in == "Studio"
    } else {
      expect box.room.name == "Studio" and box.stage is :found
    }
  })
}
