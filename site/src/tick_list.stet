// The checklist from which a mover ticks boxes onto a load.
import ../../share/names_as_read { as_it_reads, is_found_by }
import ../../src/boxes { ListedBox }
import ../../src/load_sheets { Candidate }
import ../../src/loads
import ./box_parts { Carton, FragileMark, StageBadge }

// It starts with the boxes that still have to be moved. A search looks among all of them.
pub view TickList(load: Int, candidates: [Candidate]) {
  var search = ""
  live wanted = as_it_reads(@search)
  live shown = candidates.filter(candidate => {
    if @wanted.is_empty() {
      is_offered(candidate.box, load)
    } else {
      is_match(candidate.box, @wanted)
    }
  })

  <div class="stack">
    <input
      type="search"
      aria-label="Find a box"
      placeholder="Find by number, owner or room"
      value={edit @search}
    />
    if @shown.is_empty() {
      <p class="empty">
        if @wanted.is_empty() {
          "No boxes are waiting to be moved."
        } else {
          "No box matches that."
        }
      </p>
    }
    <ul class="ticks">
      for candidate in @shown key candidate.box.id row_height 66 {
        <TickRow load={load} box={candidate.box} obstacle={candidate.obstacle}/>
      }
    </ul>
  </div>
}

// Boxes on other carts stay in the list, so that its rows don't jump while several movers tick.
fn is_offered(box: ListedBox, load: Int) -> Bool {
  box.load == load or box.stage is not (:delivered | :found)
}

fn is_match(box: ListedBox, wanted: Str) -> Bool {
  "{box.number}".starts_with(wanted)
    or is_found_by(box.owner, wanted)
    or is_found_by(box.room.name, wanted)
}

view TickRow(load: Int, box: ListedBox, obstacle: Text?) {
  live is_aboard = box.load == load

  // A tick shows at once, and goes back if the server refuses it.
  live is_ticked = Server.loads.set_aboard.pending_for(box.id)?.is_aboard else @is_aboard
  live is_locked = if @is_aboard { box.left_in is not none } else { obstacle is not none }

  <li>
    <label>
      <input
        type="checkbox"
        aria-label="Box {box.number}"
        checked={@is_ticked}
        disabled={@is_locked}
        on.change={Server.loads.set_aboard(box.id, load, checked)}
      />
      <Carton number={box.number}/>
      <span class="about">
        <span>
          <strong>"For {box.room.name}"</strong> if box.is_fragile { <FragileMark/> }
        </span>
        <small>
          if not @is_aboard and obstacle is some(reason) {
            {reason}
          } else if box.found_in is some(room) {
            "{box.owner} · found in {room}"
          } else if box.left_in is some(room) {
            "{box.owner} · left in {room}"
          } else {
            {box.owner}
          }
        </small>
        if box.stage is :missing | :elsewhere | :wrong_room | :unrecorded {
          <StageBadge stage={box.stage}/>
        }
      </span>
    </label>
  </li>
}
