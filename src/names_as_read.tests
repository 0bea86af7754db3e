// Searches and lists go by how a name reads. rooms.tests has the rooms whose names read the same.
import test_tabs { BrowserTab, css, open_blank_tab }
import server/scenarios { wait }
import ./logins { invited, sign_in_by_form }
import ./main { play }
import ./odd_spellings { Gap, Unseen }
import ./office { Office }
import ./records { BoxNumber }
import ./rooms

with scenarios

const homes: List<(BoxNumber, Text)> = [
  (1, "Room 1"), (2, "Room 2"), (3, "Room  3"), (4, "Room 01"), (5, "Room 1"),
]

// Returns each box's id, and the room that it's for.
fn five_packed() -> (Office, List<(Text, Text)>) {
  move = Office(room_names: ["Room 1", "Room 2", "Room 01", "Room  3"])
  (move, homes.map(((number, room)) => (move.pack(move.ann, number, room), copy room)))
}

// The numbers of the boxes that are left after typing into a search field.
fn found_by(tab: BrowserTab, field: Str, typed: Str) -> Text {
  tab.type(field, typed)
  wait(1s)
  numbers_shown(tab)
}

fn numbers_shown(tab: BrowserTab) -> Text { tab.texts(css("main .carton")).join(" ") }

// ## Searching

test "a room is found as it reads, on the list to fetch and on a checklist" with test_tabs {
  play(() => {
    (move, _) = five_packed()
    for number in [1, 2] { move.see(number, "Room  3") }
    tab = move.mo.open_tab("/fetch")
    expect found_by(tab, "Find a room", "Room 3") == "1 2"
    expect tab.texts(css(".pickup h2")) == ["Room 3"]

    tab.visit("/loads/{move.start_load()}")
    expect found_by(tab, "Find a box", "Room 3") == "3"
    expect found_by(tab, "Find a box", "Room  2") == "2"
  })
}

// Two words, with what a page draws as nothing around and inside them.
fn spelled(first: Str, second: Str, oddity: (Gap, Unseen)) -> Text {
  (gap, unseen) = oddity
  "{unseen.text}{first[..2]}{unseen.text}{first[2..]}{gap.text}{second}{unseen.text}"
}

test "no search notices an extra space or a hidden character, saved or typed" with test_tabs {
  set_time_limit(2m)

  // Each oddity is saved once and typed once, against another or against the plain spelling.
  at = each(0..5)
  next = (at + 1) % 5
  saved = (Gap.all[at], Unseen.all[at])
  typed = (Gap.all[next], Unseen.all[next])
  play(() => {
    var move = Office(room_names: ["Studio", "Kitchen"])
    room = spelled("Map", "room", saved)
    move.add_room(room, floor: spelled("East", "wing", saved))
    zoe = invited("zoe", shown_as: spelled("Zoe", "Park", saved)).0

    // Box 1 is for that room, 2 is left there, 3 is found there and 4 is Zoe's. 5 is a stray
    // elsewhere.
    _ = move.pack(move.ann, 1, room)
    move.deliver([(move.pack(move.ann, 2, "Studio"), room)])
    move.report_elsewhere(move.pack(move.ann, 3, "Studio"), room)
    _ = move.pack(zoe, 4, "Studio")
    move.report_elsewhere(move.pack(move.ann, 5, "Studio"), "Kitchen")

    (gap, unseen) = typed
    (by_room, by_owner) = (spelled("map", "room", typed), spelled("zoe", "park", typed))
    (by_number, blank) = ("{gap.text}{unseen.text}4{gap.text}", "{unseen.text}{gap.text}")
    tab = move.mo.open_tab("/fetch")
    for search in [by_room, spelled("east", "wing", typed)] {
      expect found_by(tab, "Find a room", search) == "2 3"
    }

    expect found_by(tab, "Find a room", blank) == "5 2 3"

    // A checklist only offers a delivered box to someone who searches for it.
    move.deliver([(move.pack(move.ann, 6, "Studio"), "Studio")])
    tab.visit("/loads/{move.start_load()}")
    expect [by_room, by_owner, by_number, blank].map(it => found_by(tab, "Find a box", it))
      == ["1", "4", "4", "1 2 3 4 5"]

    tab.visit("/boxes")
    expect [by_room, by_owner, by_number, blank].map(it => found_by(tab, "Search", it))
      == ["1 2 3", "4", "4", "1 2 3 4 5 6"]
  })
}

// ## Sorting

// The boxes in the order that one click on a column's header gives, and then a second.
fn sorted_both_ways(tab: BrowserTab, column: Str) -> List<Text> {
  [1, 2].map(_ => {
    tab.click(css("th button", text: column))
    numbers_shown(tab)
  })
}

test "the table of all boxes sorts rooms in name order, or its reverse" with test_tabs {
  play(() => {
    (move, drops) = five_packed()
    move.deliver(drops)
    tab = move.mo.open_tab("/boxes")
    for column in ["Belongs in", "Left in"] {
      expect sorted_both_ways(tab, column) == ["4 1 5 2 3", "3 2 1 5 4"]
    }
  })
}

// These are in name order, worked out by hand. A browser's own order misplaces several.
const awkward_names: List<Text> = [
  "#1", "2nd floor", "10th floor", "Ängen", "Atrium", "Cafe", "Café", "Ha\u{ad}ll", "Hall 2",
  "Room 01", "Room  1", "\u{200b}Room 2", "Room\u{a0}3", "Room 10", "studio", "Zoo",
]

test "every list of rooms has one order, whatever the browser's language" with test_tabs {
  set_time_limit(2m)
  language = each("en-US", "sv")
  play(() => {
    move = Office(room_names: awkward_names.reversed())
    expect move.mo.send(Server.rooms.list()).map(room => Text(room.name)) == awkward_names

    // Each room has a box of its own, and has received the next room's. The numbers are shuffled.
    count = awkward_names.size
    numbers = List.filled_by(count, i => BoxNumber.of(1 + i * 7 % count) else panic("it's small"))
    ids = List.filled_by(count, i => move.pack(move.ann, numbers[i], awkward_names[i]))
    move.deliver(List.filled_by(count, i => (copy ids[(i + 1) % count], copy awkward_names[i])))
    own = numbers.map(number => Text("{number}"))
    received = own[1..] + own[..1]

    tab = open_blank_tab()
    tab.set_language(language)
    tab.visit("/boxes")
    sign_in_by_form(tab, "mo", "a-password")
    for (column, boxes) in [("Belongs in", own), ("Left in", received)] {
      expect sorted_both_ways(tab, column) == [boxes.join(" "), boxes.reversed().join(" ")]
    }

    tab.click("Filter by Belongs in")
    for i, number in own {
      choice = css(":popover-open label:nth-of-type({i + 1}) input")
      tab.click(choice)
      expect numbers_shown(tab) == number
      tab.click(choice)
    }
  })
}
