// Asks which load "Take them all" should tick a room's boxes onto.
import widgets/dialog
import ../../src/fetching { Pickup }
import ../../src/hauls { Onto }
import ../../src/load_sheets
import ../../src/records { CartName }
import ./layout { Field }
import ./loads_screen { Byline }

// It stays open until `on.choose` has finished, and shows why if that fails.
pub view ChooseLoadDialog(pickup: Pickup, on.choose: Onto, on.close) {
  live all_loads = Server.load_sheets.list()
  var chosen: Int? = none  // None is a new load.

  fn choose(cart: CartName = "") {
    onto: Onto = if @chosen is some(number) { :open_load(number) } else { :new_load(cart) }
    await on.choose(onto)
    on.close()
  }

  <dialog.Dialog aria-label="Choose a load" on.close={on.close()}>
    // allow(unchecked-edit): this replaces nothing, and the server checks each box again.
    <form data-never-store="" on.submit={await choose(form)}>
      <h2>"Take {pickup.boxes.size.with_noun("box", "boxes")} from {pickup.room.name}"</h2>
      <div class="ticks choices" role="radiogroup" aria-label="Load">
        <LoadChoice label="A new load" checked={@chosen is none} on.change={@chosen = none}/>
        for load in (@all_loads else []) if load.is_open {
          <LoadChoice
            label="Load {load.number}"
            checked={@chosen == load.number}
            on.change={@chosen = load.number}
          >
            <Byline load={load}/>
          </LoadChoice>
        }
      </div>
      if @chosen is none {
        <Field label="Which cart" name="cart" placeholder="Optional"/>
      }
      <footer>
        <button type="button" on.click={on.close()}>"Cancel"</button>
        <button class="primary">
          if @chosen is some(number) { "Tick onto load {number}" } else { "Start a load" }
        </button>
      </footer>
    </form>
  </dialog.Dialog>
}

view LoadChoice(label: Str, children: view() = view() {}, ...input) {
  <label>
    <input type="radio" name="onto" aria-label={label} .../>
    <span class="about"><strong>{label}</strong><small>children()</small></span>
  </label>
}
