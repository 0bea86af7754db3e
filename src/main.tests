// Scenes run the real main on a simulated network, disk and clock.
import server/scenarios { kill, start, wait }
import ./box_details
import ./busy_day { half_done_move }  // so that stet eval has it
import ./load_sheets
import ./loads
import ./office { Office }

// Starts the server and runs a scene. Put any settings that the server needs here, as in "LIMIT=5".
pub fn play(scene: fn()) {
  settings: [Str] = [
    "ADMIN_EMAIL=coordinator@example.com",
    "ADMIN_PASSWORD=a-password",
    "SMTP={scenarios.mail_relay_address("smtp")}",
    "MAIL_FROM=app@example.com",
    "SITE_URL=https://app.example",
  ]

  scenarios.run(main, settings: settings, scene)
}

test "a search and an open load are still there the day after a restart" with scenarios {
  play(() => {
    move = Office()
    ids = [1, 2, 3].map(number => move.pack(move.ann, number, "Studio"))
    move.deliver([(ids[0], "Studio"), (ids[1], "Atrium")])
    move.tick(ids[2], move.start_load())
    move.report_missing(ids[0])
    kill()
    wait(24h)
    start([])

    search = move.ann.send(Server.box_details.get(ids[0])).search else panic("it's missing")
    expect search.rooms.size == 1 and search.rooms[0].room.name == "Atrium"
    expect move.tick(ids[2], move.start_load()) fails e and e.message.contains("already on load 2")
  })
}

test "a load is started once, even if the server crashes or its disk fails" with scenarios {
  set_time_limit(5m)
  play(() => {
    move = Office()
    same_call = move.mo.with_header("idempotency-key", "first-load")
    _ = simulate(() => same_call.post_call(Server.loads.start("")))
    expect same_call.send(Server.loads.start("")) == 1
    expect move.mo.send(Server.load_sheets.list()).size == 1
  })
}
