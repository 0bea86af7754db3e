// Follows the example in README.md, step by step. If either changes, change the other.
import test_tabs { css, open_tab }
import server/scenarios
import ./logins { sign_in_by_form }
import ./main { play }

test "the README's example goes from an empty server to a missing box's ranked rooms"
    with scenarios, test_tabs {
  play(() => {
    tab = open_tab("/")
    sign_in_by_form(tab, "coordinator", "a-password")

    tab.click("Add rooms")
    for name in ["Studio", "Kitchen", "Finance"] {
      tab.type("Room name", name)
      tab.click("Add room")
    }

    for step in ["Done", "My boxes"] { tab.click(step) }
    for (number, room) in [(1, "Studio"), (2, "Kitchen"), (3, "Kitchen"), (4, "Finance")] {
      tab.type("Number on the box", "{number}")
      tab.type("Room it belongs in", room)
      tab.click("Add box")
    }

    for step in ["Loads", "Start a load"] { tab.click(step) }
    for number in 1..=4 { tab.click("Box {number}") }

    tab.click("Drop off (0 of 4)")
    for number in 1..=4 { tab.click("Left here: box {number}") }
    tab.click("Close load")

    for step in ["My boxes", "It's missing: box 1"] { tab.click(step) }
    expect tab.is_visible("Where to look")
    expect tab.texts(css(".leads :is(h3, strong, .carton)"))
      == ["Kitchen", "2 companions", "2", "3", "Finance", "1 companion", "4"]

    for step in ["It's here: Kitchen", "To fetch"] { tab.click(step) }
    expect tab.texts(css(".pickup :is(h2, .carton)")) == ["Kitchen", "1"]
  })
}
