// Scenes run the real main on a simulated network, disk and clock.
import calls { Seen }
import tasks
import server/scenarios { kill, start, wait }
import ./box_details
import ./busy_day { half_done_move }  // so that stet eval has it
import ./load_sheets
import ./loads { Closing }
import ./office { Office }
import ./verdicts

// Starts the server and runs a scene. Put any settings that the server needs here, as in "LIMIT=5".
pub fn play(scene: fn()) {
  settings: [Str] = [
    "ADMIN_EMAIL=coordinator@example.com",
    "ADMIN_PASSWORD=a-password",
    "SMTP={scenarios.mail_relay_address("smtp")}",
    "MAIL_FROM=app@example.com",
    "SITE_URL=https://app.example",
  ]

  scenarios.run(main, settings: settings, scene)
}

test "a search and an open load are still there the day after a restart" with scenarios {
  play(() => {
    move = Office()
    ids = [1, 2, 3].map(number => move.pack(move.ann, number, "Studio"))
    move.deliver([(ids[0], "Studio"), (ids[1], "Atrium")])
    move.tick(ids[2], move.start_load())
    move.report_missing(ids[0])
    kill()
    wait(24h)
    start([])

    search = move.ann.send(Server.box_details.get(ids[0])).search else panic("it's missing")
    expect search.rooms.size == 1 and search.rooms[0].room.name == "Atrium"
    expect move.tick(ids[2], move.start_load()) fails e and e.message.contains("already on load 2")
  })
}

test "a load is started once, even if the server crashes or its disk fails" with scenarios {
  set_time_limit(5m)
  play(() => {
    move = Office()
    same_call = move.mo.with_header("idempotency-key", "first-load")
    _ = simulate(() => same_call.post_call(Server.loads.start("")))
    expect same_call.send(Server.loads.start("")) == 1
    expect move.mo.send(Server.load_sheets.list()).size == 1
  })
}

test "if one mover ticks a box as another closes its load, one of them is refused" with scenarios {
  play(() => {
    move = Office()
    (id, load) = (move.pack(move.ann, 1, "Studio"), move.start_load())
    crew = [copy move.mo, copy move.coordinator]
    closing = Closing { load, unrecorded: [] }
    requests = [Server.loads.set_aboard(id, load, true), Server.loads.close(Seen.of(closing))]
    simulate(only: [], () => {
      worked = tasks.map_index(2, i => crew[i].post_call(requests[i]).status() == 200)
      expect worked[0] != worked[1]
      expect move.box(id).stage == if worked[0] { :on_cart } else { :packed }
    })
  })
}

test "of two verdicts at once, the one that stands is the one that was accepted" with scenarios {
  play(() => {
    move = Office()
    id = move.pack(move.ann, 1, "Studio")
    (judges, seen) = ([copy move.coordinator, copy move.ann], move.standing(id))
    requests = [Server.verdicts.confirm_found(seen), Server.verdicts.report_missing(seen)]
    simulate(only: [], () => {
      worked = tasks.map_index(2, i => judges[i].post_call(requests[i]).status() == 200)
      expect worked[0] != worked[1]
      expect move.box(id).stage == if worked[0] { :found } else { :missing }
    })
  })
}
