// The buttons with which an owner or the coordinator says that a box is found or missing.
import calls
import icons { Icon }
import router
import ../../src/verdicts { Standing }

// In a list, only the next steps are offered. Taking one back is done on the box's own screen.
pub view VerdictButtons(standing: Standing, is_in_list: Bool = false) {
  live decision = calls.deciding_on(standing)

  fn report_missing() {
    await Server.verdicts.report_missing(@decision.seen)
    if is_in_list { router.push("/box/{standing.box_id}") }
  }

  <span class="row verdicts">
    if not standing.is_found {
      <button
        class.primary={not is_in_list}
        aria-label="Found it: box {standing.number}"
        on.click={await Server.verdicts.confirm_found(@decision.seen)}
      >
        <Icon name={icons.check}/>"Found it"
      </button>
    }
    if not standing.is_found and not standing.is_missing {
      <button
        class.ghost={is_in_list}
        aria-label="It's missing: box {standing.number}"
        on.click={await report_missing()}
      >
        "It's missing"
      </button>
    } else if not is_in_list {
      <button class="ghost" on.click={await Server.verdicts.take_back(@decision.seen)}>
        if standing.is_found { "Take that back" } else { "Withdraw the report" }
      </button>
    } else if standing.is_missing {
      <a class="button primary" href="/box/{standing.box_id}">"Where to look"</a>
    }
  </span>
}
