// What a mover is told after "Take them all", and for how long. Every answer gets a message, which
// stays until he dismisses it, opens the load from it or can no longer see it:
// - If a box was skipped, he sees it on every screen, so that he doesn't wheel that box off.
// - If not, he only sees it during the visit to "To fetch" on which he asked.
import widgets/dialog
import ../../src/fetching { Pickup }
import ../../src/hauls { Haul, Onto, ShownBox }
import ./box_parts { Carton }
import ./choose_load_dialog { ChooseLoadDialog }

type Scope = every_screen | one_visit(number: Int)
data Message { room: Text, taken: Int, haul: Haul, scope: Scope }

// The oldest comes first. After an outage, a second may arrive before the first is read.
var unread: List<Message> = []
var visit_count = 0

// The layout draws this on every screen, unless the mover has to sign in again.
pub view SkipMessages() { <OldestUnread scope={:every_screen}/> }

// "To fetch" draws this, so it lasts for one visit. `taking` is the room that needs a load, if any.
pub view TakeThemAll(edit taking: Pickup?) {
  var this_visit = Scope.one_visit(@visit_count)

  task begin_visit {
    @visit_count += 1
    @unread.retain(message => message.scope is :every_screen)  // The rest can't show again.
  }

  fn take_all(take pickup: Pickup, onto: Onto) {
    shown = pickup.boxes.map(stray => ShownBox { id: stray.id, number: stray.number })
    haul = await Server.hauls.take_all(pickup.room.id, shown, onto)
    taken = shown.size - haul.skipped.size
    scope: Scope = if haul.skipped.is_empty() { @this_visit } else { :every_screen }
    @unread.push(Message { room: pickup.room.name, taken, haul, scope })

    // Any answer closes the dialog that asked for it. This also closes one that was opened since.
    if scope is :one_visit(_) { @taking = none }
  }

  if @taking is some(pickup) {
    <ChooseLoadDialog
      pickup={pickup}
      on.choose={await take_all(pickup, value)}
      on.close={@taking = none}
    />
  }
  <OldestUnread scope={@this_visit}/>
}

view OldestUnread(scope: Scope) {
  if @unread.find_where(message => message.scope == scope) is some(at) {
    <MessageDialog message={@unread[at]} on.close={_ = @unread.remove(at)}/>
  }
}

view MessageDialog(message: Message, on.close) {
  live haul = message.haul

  <dialog.AlertDialog class="haul" aria-label="What was taken" on.close={on.close()}>
    <div class="stack">
      <h2>"{message.taken.with_noun("box", "boxes")} ticked onto load {@haul.load}"</h2>
      if not @haul.skipped.is_empty() {
        <p>"Skipped {@haul.skipped.size} from {message.room}:"</p>
        <ul>
          for skipped in @haul.skipped key skipped.box.id {
            <li class="stray"><Carton number={skipped.box.number}/><p>{skipped.reason}</p></li>
          }
        </ul>
      }
      <footer class="row">
        <a class="button end" href="/loads/{@haul.load}" on.click={on.close()}>
          "Open load {@haul.load}"
        </a>
        <button class="primary" autofocus on.click={on.close()}>"Done"</button>
      </footer>
    </div>
  </dialog.AlertDialog>
}
