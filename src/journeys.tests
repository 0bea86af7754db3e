import server/scenarios { wait }
import ./box_details
import ./main { play }
import ./office { Office }

with scenarios

fn steps_of(move: Office, id: Str) -> List<Text> {
  move.ann.send(Server.box_details.get(id)).journey.map(step => copy step.what)
}

test "a room that's recorded late is listed with its own load" {
  play(() => {
    move = Office()
    (id, first) = (move.pack(move.ann, 1, "Studio"), move.start_load())
    move.tick(id, first)
    move.close(first, unrecorded: [1])
    move.deliver([(id, "Studio")])
    wait(1m)
    move.leave(id, first, "Atrium")
    expect steps_of(move, id)
      == ["Packed", "Ticked onto load 1", "Left in Atrium", "Ticked onto load 2", "Left in Studio"]
  })
}

test "a sighting and a report are listed at the time that they were made" {
  play(() => {
    move = Office()
    (id, load) = (move.pack(move.ann, 1, "Studio"), move.start_load())
    move.tick(id, load)
    move.see(1, "kitchen")
    wait(1m)
    move.report_missing(id)
    wait(1m)
    move.leave(id, load, "Atrium")
    expect steps_of(move, id)
      == ["Packed", "Ticked onto load 1", "Seen in kitchen", "Reported missing", "Left in Atrium"]
  })
}
