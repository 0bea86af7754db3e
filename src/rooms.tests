import test_tabs { css }
import server/scenarios
import ./account { joined, signed_in }
import ./main { play }

with scenarios

test "rooms are listed in a person's name order, and no name is used twice" with test_tabs {
  play(() => {
    tab = signed_in("coordinator").open_tab("/rooms")
    for name in ["Room 10", "  Studio ", "atrium", "Room 2", "STUDIO"] {
      tab.type("Room name", name)
      tab.click("Add room")
    }

    expect tab.is_visible("There's already a room called Studio.")
    expect tab.texts(css("li h3")) == ["atrium", "Room 2", "Room 10", "Studio"]
  })
}

test "someone who has just joined can't add a room" {
  play(() => {
    adding = Server.rooms.add(RoomDetails { name: "Den", floor: "" })
    expect joined("ann").send(adding) fails e and e.kind is :forbidden
  })
}
