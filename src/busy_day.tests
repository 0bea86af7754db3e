// A move that's half done, for looking at the screens and for checking that they fit a phone.
import test_tabs { css }
import server/scenarios
import ./boxes { Label }
import ./loads
import ./logins { invited }
import ./main { play }
import ./office { Cast, Office }

const room_names: List<Text> = [
  "Design studio", "Finance", "Kitchen", "Room 2.04", "Room 2.11", "Library", "Reception",
]

const notes: List<Text> = ["Monitor, keyboard and cables", "Sketchbooks", "Desk plant and mugs", ""]

// Returns the office and its boxes' ids. The second box is Amara's, and is missing, and the sixth
// is found elsewhere.
pub fn half_done_move() -> (Office, List<Text>) {
  move = Office(room_names: room_names, cast: Cast { mo: "Marek", ann: "Amara", bo: "Benedict" })
  owners = [copy move.ann, copy move.bo, invited("Priya").0, invited("Tomas").0]
  var ids = List<Text>(), homes = List<Text>()
  for i in 0..36 {
    homes.push(room_names[if i % 6 == 5 { 2 } else { i / 6 }])
    label = Label { number: 101 + i, room_id: move.room_id(homes[i]), is_fragile: i % 5 == 0 }
    ids.push(owners[i / 6 % 4].send(Server.boxes.add(label, notes[i % 4])))
  }

  move.deliver([1, 6, 7, 8, 18, 19, 5, 11, 0].map(i => (copy ids[i], copy homes[i])))
  move.deliver([9, 10, 24, 12].map(i => (copy ids[i], Text("Finance"))))
  (load, _) = (move.mo.send(Server.loads.start("Blue dolly")), move.start_load())
  for i in [2, 3, 20, 21, 30] { move.tick(ids[i], load) }
  move.leave(ids[2], load, homes[2])
  for i in [0, 6, 7, 8, 9, 10, 18] { move.confirm(ids[i]) }
  for i in [1, 33] { move.report_missing(ids[i]) }
  move.report_elsewhere(ids[5], "Finance")
  (move, ids)
}

test "no screen is wider than a small phone" with scenarios, test_tabs {
  set_time_limit(2m)
  play(() => {
    (move, ids) = half_done_move()
    tab = move.coordinator.open_tab("/")
    tab.resize(340, 700)
    for address in [
      "/rooms",
      "/rooms/{move.room_id("Kitchen")}",
      "/loads",
      "/loads/3",
      "/loads/4",
      "/missing",
      "/fetch",
      "/box/{ids[1]}",
      "/box/{ids[5]}",
      "/boxes",
      "/my-boxes",
      "/stray",
      "/people",
    ] {
      tab.visit(address)
      expect not tab.overflows_horizontally(css("html"))
    }
  })
}
