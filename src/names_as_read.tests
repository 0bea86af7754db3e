// Searches and lists go by how a name reads. The cases are from the ticket "Five faults that
// mislead the movers".
import test_tabs { BrowserTab, css }
import server/scenarios { wait }
import ./main { play }
import ./office { Office }
import ./records { BoxNumber }

with scenarios

const homes: List<(BoxNumber, Text)> = [
  (1, "Room 1"), (2, "Room 2"), (3, "Room  3"), (4, "Room 01"), (5, "Room 1"),
]

// Returns each box's id, and the room that it's for.
fn five_packed() -> (Office, List<(Text, Text)>) {
  move = Office(room_names: ["Room 1", "Room 2", "Room 01", "Room  3"])
  (move, homes.map(((number, room)) => (move.pack(move.ann, number, room), copy room)))
}

// The numbers of the boxes that are left after typing into a search field.
fn found_by(tab: BrowserTab, field: Str, typed: Str) -> Text {
  tab.type(field, typed)
  wait(1s)
  numbers_shown(tab)
}

fn numbers_shown(tab: BrowserTab) -> Text { tab.texts(css("main .carton")).join(" ") }

test "case 6: a room is found as it reads, on the list to fetch and on a checklist" with test_tabs {
  play(() => {
    (move, _) = five_packed()
    for number in [1, 2] { move.see(number, "Room  3") }
    tab = move.mo.open_tab("/fetch")
    expect found_by(tab, "Find a room", "Room 3") == "1 2"
    expect tab.texts(css(".pickup h2")) == ["Room 3"]

    tab.visit("/loads/{move.start_load()}")
    expect found_by(tab, "Find a box", "Room 3") == "3"
    expect found_by(tab, "Find a box", "Room  2") == "2"
  })
}
