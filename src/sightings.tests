import calls { Seen }
import test_tabs { css }
import server/scenarios { wait }
import ./main { play }
import ./office { Office }

with scenarios

test "a colleague tells an owner where their box is, but can't mark it found" with test_tabs {
  play(() => {
    move = Office()
    move.report_missing(move.pack(move.ann, 1, "Studio"))
    bo = move.bo.open_tab("/stray")
    bo.type("Number on the box", "2")
    bo.type("Room it's in", "kitchen")
    bo.click("Tell its owner")
    expect bo.is_visible("There's no box 2. Check the number on it.")
    bo.type("Number on the box", "1")
    bo.click("Tell its owner")
    expect bo.is_visible("Thank you. The owner of box 1 can now see where it is.")

    ann = move.ann.open_tab("/my-boxes")
    expect ann.is_visible("Seen in kitchen") and ann.texts(css(".stage")) == ["Missing"]
    ann.click("Where to look")
    expect ann.texts(css(".sighting")) == ["Seen in kitchen"]
    expect ann.has_text(css(".journey li", showing: "Seen in kitchen"), "bo")
    expect move.mo.open_tab("/missing").is_visible("Seen in kitchen")
  })
}

test "a sighting stops showing once the box is loaded, or the room is removed" {
  play(() => {
    move = Office()
    id = move.pack(move.ann, 1, "Studio")
    move.bo.send(Server.sightings.report(1, move.room_id("kitchen")))
    wait(1s)
    move.deliver([(id, "Studio")])
    expect move.box(id).seen_in is none

    move.bo.send(Server.sightings.report(1, move.room_id("Atrium")))
    expect move.box(id).seen_in == "Atrium"
    move.coordinator.send(Server.rooms.remove(Seen.of(move.bo.send(Server.rooms.list())[0])))
    expect move.box(id).seen_in is none
  })
}
