// Long names on a phone.
import test_tabs { BrowserTab, css }
import server/scenarios
import ./main { play }
import ./office { Office }
import ./records { RoomName }

with scenarios

const accounts: RoomName = "Accounts Payable and Receivable"
const payroll: RoomName = "Human Resources and Payroll, second floor of the east wing B"
const widest: RoomName = "WWWWWWWWWWWWWWWWWWWWWWWWWWWWWWWWWWWWWWWWWWWWWWWWWWWWWWWWWWWW"

test "case 1: a tap on a long room name doesn't undo its drop-off" with test_tabs {
  width = each(390, 340)
  play(() => {
    move = Office(room_names: ["Studio", "Kitchen", accounts])
    (id, load) = (move.pack(move.ann, 1, "Studio"), move.start_load())
    move.tick(id, load)
    move.leave(id, load, accounts)
    tab = move.mo.open_tab("/loads/{load}")
    tab.resize(width, 700)
    name = css(".drops .badge", text: "Left in {accounts}")
    drawn = tab.bounding_box(name)
    expect not drawn.overlaps(tab.bounding_box("Undo box 1"))
    expect not tab.overflows_horizontally(name)

    for y in [4.0, drawn.height - 4.0] {
      for x in [20.0, drawn.width - 20.0] {
        tab.finger_down(name, x, y)
        tab.finger_up()
      }
    }

    expect move.box(id).left_in == accounts
    tab.tap("Undo box 1")
    expect move.box(id).left_in is none
  })
}

test "case 2: with rooms of 60 characters, nobody's screens scroll sideways" with test_tabs {
  set_time_limit(2m)
  play(() => {
    move = Office(room_names: ["Studio", "Kitchen", payroll, widest])
    ids = [1, 2, 3].map(number => move.pack(move.ann, number, "Studio"))
    load = move.start_load()
    for (id, room) in [(ids[0], payroll), (ids[1], widest)] {
      move.tick(id, load)
      move.leave(id, load, room)
    }

    move.see(1, payroll)
    move.report_missing(ids[0])
    move.report_elsewhere(ids[2], widest)

    for_staff = ids.map(id => "/box/{id}") + ["/my-boxes", "/my-boxes/labels", "/stray"]
    for_crew = for_staff + ["/loads", "/loads/{load}", "/missing", "/fetch", "/boxes"]
    for_all = for_crew + ["/rooms"] + move.room_ids.values().map(id => "/rooms/{id}")
    for (person, addresses) in [
      (move.ann, for_staff),
      (move.mo, for_crew),
      (move.coordinator, for_all),
    ] {
      tab = person.open_tab("/")
      tab.resize(340, 700)
      too_wide = addresses.filter(address => {
        tab.visit(address)
        tab.overflows_horizontally(css("html"))
      })

      expect too_wide == []
    }
  })
}
