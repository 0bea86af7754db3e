import test_tabs { css }
import server/scenarios { move_clock, wait }
import ./main { play }
import ./office { Office }
import ./verdicts

with scenarios

test "a colleague tells an owner where their box is, but can't mark it found" with test_tabs {
  play(() => {
    move = Office()
    move.report_missing(move.pack(move.ann, 1, "Studio"))
    bo = move.bo.open_tab("/stray")
    bo.type("Number on the box", "2")
    bo.type("Room it's in", "kitchen")
    bo.click("Send")
    expect bo.is_visible("There's no box 2. Check the number on it.")
    bo.type("Number on the box", "1")
    bo.click("Send")
    expect bo.is_visible(
      "Thank you. The owner of box 1 can see that it's in kitchen. Only they or the coordinator can confirm it found."
    )

    ann = move.ann.open_tab("/my-boxes")
    expect ann.is_visible("Seen in kitchen") and ann.texts(css(".stage")) == ["Missing"]
    ann.click("Where to look")
    expect ann.texts(css(".sighting")) == ["Seen in kitchen"]
    expect ann.has_text(css(".journey li", showing: "Seen in kitchen"), "bo")
    expect move.mo.open_tab("/missing").is_visible("Seen in kitchen")
  })
}

test "a sighting stops showing once the box is loaded, or the room is removed" {
  play(() => {
    move = Office()
    id = move.pack(move.ann, 1, "Studio")
    move.see(1, "kitchen")
    wait(1s)
    move.deliver([(id, "Studio")])
    expect move.box(id).seen_in is none

    move.see(1, "Atrium")
    expect move.box(id).seen_in == "Atrium"
    move.remove_room("Atrium")
    expect move.box(id).seen_in is none
  })
}

test "a sighting ends when its box is found, and doesn't come back with a new verdict"
    with test_tabs {
  play(() => {
    move = Office()
    (id, other) = (move.pack(move.ann, 1, "Studio"), move.pack(move.bo, 2, "Studio"))
    move.report_missing(id)
    for number in [1, 2] { _ = move.see_as(move.mo, number, "kitchen") }
    tab = move.ann.open_tab("/box/{id}")
    expect tab.texts(css(".sighting")) == ["Seen in kitchen"]

    tab.click("Found it: box 1")
    expect tab.count(css(".sighting")) == 0
    tab.click("Take that back")
    tab.click("It's missing: box 1")
    expect tab.texts(css(".stage")) == ["Missing"] and tab.count(css(".sighting")) == 0
    expect move.box(id).seen_in is none and move.box(other).seen_in == "kitchen"
  })
}

test "a sighting of a found box only shows if the confirmation is taken back" {
  play(() => {
    move = Office()
    id = move.pack(move.ann, 1, "Studio")
    move.confirm(id)
    move.see(1, "kitchen")
    expect move.box(id).seen_in is none
    move.ann.send(Server.verdicts.take_back(move.standing(id)))
    expect move.box(id).seen_in == "kitchen"
  })
}

test "a load ends only the sightings before it, even if the clock is put back" {
  step = each(-30s, -1h)  // The store's clock stands still through a small step.
  play(() => {
    move = Office()
    (id, load) = (move.pack(move.ann, 1, "Studio"), move.start_load())
    move.see(1, "kitchen")
    move_clock(step)
    move.tick(id, load)
    expect move.box(id).seen_in is none
    move_clock(step)
    move.see(1, "Atrium")
    expect move.box(id).seen_in == "Atrium"
  })
}

test "a tick that's taken back doesn't end a sighting" {
  play(() => {
    move = Office()
    (id, load) = (move.pack(move.ann, 1, "Studio"), move.start_load())
    move.see(1, "kitchen")
    wait(1s)
    move.tick(id, load)
    move.untick(id, load)
    expect move.box(id).seen_in == "kitchen"
  })
}
