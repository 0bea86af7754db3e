// Long names, on a phone and on wider screens. Each can be read whole, and covers no button.
import test_tabs { BrowserTab, css }
import server/scenarios { wait }
import ./loads
import ./main { play }
import ./office { Cast, Office }
import ./records { BoxNumber, CartName }
import ./searches { Spot }

with scenarios

const accounts: Text = "Accounts Payable and Receivable"
const payroll: Text = "Human Resources and Payroll, second floor of the east wing B"
const widest: Text = "WWWWWWWWWWWWWWWWWWWWWWWWWWWWWWWWWWWWWWWWWWWWWWWWWWWWWWWWWWWW"

test "a tap on a long room name doesn't undo its drop-off" with test_tabs {
  width = each(390, 340)
  play(() => {
    move = Office(room_names: ["Studio", "Kitchen", accounts])
    (id, load) = (move.pack(move.ann, 1, "Studio"), move.start_load())
    move.tick(id, load)
    move.leave(id, load, accounts)
    tab = move.mo.open_tab("/loads/{load}")
    tab.resize(width, 700)
    name = css(".drops .badge", text: "Left in {accounts}")
    drawn = tab.bounding_box(name)
    expect not drawn.overlaps(tab.bounding_box("Undo box 1"))
    expect not tab.overflows_horizontally(name)

    for y in [4.0, drawn.height - 4.0] {
      for x in [20.0, drawn.width - 20.0] {
        tab.finger_down(name, x, y)
        tab.finger_up()
      }
    }

    expect move.box(id).left_in == accounts
    tab.tap("Undo box 1")
    expect move.box(id).left_in is none
  })
}

test "with rooms of 60 characters, nobody's screens scroll sideways" with test_tabs {
  set_time_limit(2m)
  play(() => {
    move = Office(room_names: ["Studio", "Kitchen", payroll, widest])
    ids = [1, 2, 3].map(number => move.pack(move.ann, number, "Studio"))
    load = move.start_load()
    for (id, room) in [(ids[0], payroll), (ids[1], widest)] {
      move.tick(id, load)
      move.leave(id, load, room)
    }

    move.see(1, payroll)
    move.report_missing(ids[0])
    move.report_elsewhere(ids[2], widest)

    for_staff = ids.map(id => "/box/{id}") + ["/my-boxes", "/my-boxes/labels", "/stray"]
    for_crew = for_staff + ["/loads", "/loads/{load}", "/missing", "/fetch", "/boxes"]
    for_all = for_crew + ["/rooms"] + move.room_ids.values().map(id => "/rooms/{id}")
    for (person, addresses) in [
      (move.ann, for_staff),
      (move.mo, for_crew),
      (move.coordinator, for_all),
    ] {
      tab = person.open_tab("/")
      tab.resize(340, 700)
      too_wide = addresses.filter(address => {
        tab.visit(address)
        tab.overflows_horizontally(css("html"))
      })

      expect too_wide == []
    }
  })
}

// ## Every kind of name, on every screen

// Each name in the office is a `piece`, repeated for as long as that kind of name may be. That's
// also how it's found on a screen.
table Spelling | piece: Str {
  words        | "Wide wing "
  unbroken     | "WWWWWWWWWW"
}

fn Spelling.filling(self, size: Int, ending: Str) -> Text {
  Text(@piece.repeat(10).first_bytes(size - ending.size)) + ending
}

fn Spelling.room(self, number: Int) -> Text { @filling(60, "{number}") }

// Returns the ids of the coordinator's boxes, which are for room 0. In order, they're missing and
// seen, in the wrong room, found elsewhere, on a cart, and found. Load 1 is open, and 2 is closed.
// Room 3 has no boxes.
fn long_named_move(spelling: Spelling) -> (Office, List<Text>) {
  cast = Cast {
    coordinator: spelling.filling(100, "C"),
    mo: spelling.filling(100, "M"),
    bo: spelling.filling(100, "B"),
  }

  var move = Office(room_names: [], cast: cast)
  rooms = [0, 1, 2, 3].map(i => spelling.room(i))
  for name in rooms { move.add_room(name, floor: spelling.filling(60, "F")) }
  numbers: List<BoxNumber> = [99_991, 99_992, 99_993, 99_994, 99_995]
  ids = numbers.map(number => move.pack(move.coordinator, number, rooms[0]))
  cart = CartName.of(spelling.filling(40, "C")) else panic("it fits")
  for _ in 0..2 { _ = move.mo.send(Server.loads.start(cart)) }
  move.tick(ids[4], 2)
  move.close(2, unrecorded: [99_995])
  for id in ids[..4] { move.tick(id, 1) }
  for i in 0..3 { move.leave(ids[i], 1, rooms[i]) }
  move.report_missing(ids[0])
  spot = Spot { box_id: ids[0], load: 1, room_id: move.room_id(rooms[1]) }
  move.mo.send(Server.searches.set_searched(spot, true))
  move.see(99_991, rooms[1])
  move.report_elsewhere(ids[2], rooms[1])
  move.confirm(ids[4])
  (move, ids)
}

// Collects what's wrong with how a tab draws names.
data Inspector { tab: BrowserTab, width: Int, piece: Text, faults: List<Text> = [] }

fn Inspector.visit(edit self, address: Str) {
  @tab.visit(address)
  @look_at("main")
}

fn Inspector.press(edit self, button: Str, opens: Str) {
  @tab.click(button)
  @look_at(opens)
}

// `part` selects what's in front, since a dialog or a menu is meant to cover the rest.
fn Inspector.look_at(edit self, part: Str) {
  var faults = List<Text>()
  if @tab.overflows_horizontally(css("html")) { faults.push("the page scrolls sideways") }

  // A data table reaches into its margins whatever it holds, so this goes by its rows and cells.
  holders = css(":is({part}, {part} *):not(option, .sr-only, table, :has(table))", showing: @piece)
  if @tab.overflows_horizontally(holders) { faults.push("a name spills out or is cut off") }
  if @tab.bounding_boxes(holders).any(it => it.x < 0.0 or it.x + it.width > F64(@width)) {
    faults.push("a name is off the screen")
  }

  button = ":is(button, .button, [type=checkbox], [type=radio])"
  buttons = css("{part} {button}")
  names = css("{part} :not({button}, {button} *, :has({button}), option)", showing: @piece)
  if @tab.count(buttons) > 0 and @tab.count(names) > 0 {
    targets = @tab.bounding_boxes(buttons)
    if @tab.bounding_boxes(names).any(name => targets.any(it => it.overlaps(name))) {
      faults.push("a name covers a button")
    }
  }

  for fault in faults { @faults.push("{@tab.address()}, in {part}: {fault}") }
}

test "every name can be read whole, clear of the buttons, at any width" with test_tabs {
  set_time_limit(5m)
  spelling = each(Spelling.all)
  width = each(340, 650, 780, 1100)  // Each is about the narrowest for one of the layouts.
  play(() => {
    (move, ids) = long_named_move(spelling)
    tab = move.coordinator.open_tab("/")
    tab.resize(width, 1400)  // A scroll would close the tooltip.
    var inspector = Inspector { tab, width, piece: spelling.piece.trim() }
    for address in [
      "/loads", "/loads/2", "/missing", "/my-boxes", "/my-boxes/labels", "/people", "/account",
    ] {
      inspector.visit(address)
    }

    // An address, a button there, and what that opens.
    openings: List<(Text, Text, Text)> = [
      ("/rooms/{move.room_id(spelling.room(0))}", "Edit", "dialog"),
      ("/rooms/{move.room_id(spelling.room(3))}", "Remove", "dialog"),
      ("/loads/1", "Elsewhere: box 99994", ".room-menu"),
      ("/loads/1", "Load the cart (4)", "main"),
      ("/boxes", css("button:not(th *)", showing: "Belongs in"), ":popover-open"),
      ("/box/{ids[0]}", "Edit", "dialog"),
      ("/box/{ids[2]}", "It's in another room", ".room-menu"),
    ]

    for (address, button, part) in openings {
      inspector.visit(address)
      inspector.press(button, part)
    }

    inspector.visit("/boxes?filter=room:{spelling.room(0).replace(" ", "+")}")

    tab.visit("/rooms/{move.room_id(spelling.room(2))}")
    tab.click("Remove")
    inspector.press("Remove it", "[role=alert]")

    inspector.visit("/rooms")
    tab.hover(css(".pieces .is-elsewhere"))
    wait(1s)
    inspector.look_at("[role=tooltip]")
    tab.click("Add rooms")
    tab.type("Room name", spelling.room(4))
    inspector.press("Add room", "dialog")

    tab.visit("/stray")
    tab.type("Room it's in", spelling.room(1))
    tab.type("Number on the box", "99992")
    inspector.press("Send", "main")

    move.close(1, unrecorded: [99_994])
    move.tick(ids[1], move.start_load())
    move.see(99_992, spelling.room(1))
    inspector.visit("/fetch")
    inspector.press("Take them all from {spelling.room(1)}", "dialog")
    inspector.press("Start a load", "dialog")
    expect inspector.faults == []
  })
}
