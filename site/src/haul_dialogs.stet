// "Take them all" asks for a load, and then says what happened.
import widgets/dialog
import ../../src/fetching { Pickup }
import ../../src/hauls { Haul, Onto, ShownBox }
import ../../src/load_sheets
import ../../src/records { CartName }
import ./box_parts { Carton }
import ./layout { Field }
import ./loads_screen { Byline }

pub data Outcome { room: Text, taken: Int, haul: Haul }

// The outcomes that skipped a box, and haven't been dismissed. No screen owns them, since the mover
// may leave it before he has read them.
var unread_skips: List<Outcome> = []

// `on.take` is only told of an outcome that skipped nothing.
pub view ChooseLoadDialog(pickup: Pickup, on.close, on.take: Outcome) {
  live all_loads = Server.load_sheets.list()
  var chosen: Int? = none  // None is a new load.

  fn take_all(cart: CartName = "") {
    onto: Onto = if @chosen is some(number) { :open_load(number) } else { :new_load(cart) }
    shown = pickup.boxes.map(stray => ShownBox { id: stray.id, number: stray.number })
    room = copy pickup.room
    haul = await Server.hauls.take_all(room.id, shown, onto)
    outcome = Outcome { room: room.name, taken: shown.size - haul.skipped.size, haul }
    if outcome.haul.skipped.is_empty() {
      await on.take(outcome)
    } else {
      @unread_skips.push(outcome)
      on.close()
    }
  }

  <dialog.Dialog aria-label="Choose a load" on.close={on.close()}>
    // allow(unchecked-edit): this replaces nothing, and the server checks each box again.
    <form data-never-store="" on.submit={await take_all(form)}>
      <h2>"Take {pickup.boxes.size.with_noun("box", "boxes")} from {pickup.room.name}"</h2>
      <div class="ticks choices" role="radiogroup" aria-label="Load">
        <LoadChoice label="A new load" checked={@chosen is none} on.change={@chosen = none}/>
        for load in (@all_loads else []) if load.is_open {
          <LoadChoice
            label="Load {load.number}"
            checked={@chosen == load.number}
            on.change={@chosen = load.number}
          >
            <Byline load={load}/>
          </LoadChoice>
        }
      </div>
      if @chosen is none {
        <Field label="Which cart" name="cart" placeholder="Optional"/>
      }
      <footer>
        <button type="button" on.click={on.close()}>"Cancel"</button>
        <button class="primary">
          if @chosen is some(number) { "Tick onto load {number}" } else { "Start a load" }
        </button>
      </footer>
    </form>
  </dialog.Dialog>
}

view LoadChoice(label: Str, children: view() = view() {}, ...input) {
  <label>
    <input type="radio" name="onto" aria-label={label} .../>
    <span class="about"><strong>{label}</strong><small>children()</small></span>
  </label>
}

pub view UnreadSkips() {
  if @unread_skips.first() is some(outcome) {
    <OutcomeDialog outcome={outcome} on.close={_ = @unread_skips.remove(0)}/>
  }
}

// This stays until it's answered, so that nobody wheels off a box that was skipped.
pub view OutcomeDialog(outcome: Outcome, on.close) {
  live haul = outcome.haul

  <dialog.AlertDialog class="haul" aria-label="What was taken" on.close={on.close()}>
    <div class="stack">
      <h2>"{outcome.taken.with_noun("box", "boxes")} ticked onto load {@haul.load}"</h2>
      if not @haul.skipped.is_empty() {
        <p>"Skipped {@haul.skipped.size} from {outcome.room}:"</p>
        <ul>
          for skipped in @haul.skipped key skipped.box.id {
            <li class="stray"><Carton number={skipped.box.number}/><p>{skipped.reason}</p></li>
          }
        </ul>
      }
      <footer class="row">
        <a class="button end" href="/loads/{@haul.load}" on.click={on.close()}>
          "Open load {@haul.load}"
        </a>
        <button class="primary" autofocus on.click={on.close()}>"Done"</button>
      </footer>
    </div>
  </dialog.AlertDialog>
}
