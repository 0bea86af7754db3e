// The buttons with which an owner or the coordinator says that a box is found, missing or in
// another room.
import calls
import icons { Icon }
import router
import widgets/menus
import ../../src/rooms { ListedRoom }
import ../../src/verdicts { Standing }

// In a list, only the next steps are offered. Choosing another of the `rooms`, or taking a verdict
// back, is done on the box's own screen.
pub view VerdictButtons(standing: Standing, rooms: [ListedRoom] = [], is_in_list: Bool = false) {
  live decision = calls.deciding_on(standing)
  live other_rooms = rooms.filter(room => room.id != standing.room_id)

  fn report_missing() {
    await Server.verdicts.report_missing(@decision.seen)
    if is_in_list { router.push("/box/{standing.box_id}") }
  }

  <span class="row verdicts">
    if not standing.is_found {
      <button
        class.primary={not is_in_list}
        aria-label="Found it: box {standing.number}"
        on.click={await Server.verdicts.confirm_found(@decision.seen)}
      >
        <Icon name={icons.check}/>"Found it"
      </button>
    }
    if not standing.is_found and not @other_rooms.is_empty() {
      <menus.Menu popup_class="room-menu">
        view label() { "It's in another room" }
        for room in @other_rooms {
          <menus.MenuItem
            on.click={await Server.verdicts.report_elsewhere(@decision.seen, room.id)}
          >
            {room.name}
          </menus.MenuItem>
        }
      </menus.Menu>
    }
    if not standing.is_found and not standing.is_missing {
      <button
        class.ghost={is_in_list}
        aria-label="It's missing: box {standing.number}"
        on.click={await report_missing()}
      >
        "It's missing"
      </button>
    }
    if not is_in_list and undo_label(standing) is some(label) {
      <button class="ghost" on.click={await Server.verdicts.take_back(@decision.seen)}>
        {label}
      </button>
    } else if standing.is_missing {
      <a class="button primary" href="/box/{standing.box_id}">"Where to look"</a>
    }
  </span>
}

// A find can be taken back even while a tick overrides it, so its button says what it's about.
fn undo_label(standing: Standing) -> Text? {
  if standing.is_found { return "Take that back" }
  if standing.is_missing { return "Withdraw the report" }
  if standing.found_in_id is not none { "Take back “Found elsewhere”" } else { none }
}

// Goes beside a room to search. If that's the box's own room, it confirms the box found.
pub view HereButton(standing: Standing, room: ListedRoom) {
  live decision = calls.deciding_on(standing)

  <button
    aria-label="It's here: {room.name}"
    on.click={
      if room.id == standing.room_id {
        await Server.verdicts.confirm_found(@decision.seen)
      } else {
        await Server.verdicts.report_elsewhere(@decision.seen, room.id)
      }
    }
  >
    <Icon name={icons.map_pin}/>"It's here"
  </button>
}
