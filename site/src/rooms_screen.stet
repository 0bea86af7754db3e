// The coordinator's overview of the move.
import icons { Icon }
import ../../src/boxes { BoxRow, ListedBox }
import ../../src/progress { RoomProgress }
import ../../src/stages { Stage }
import ./layout { Shell }
import ./room_forms { NewRoomDialog }

view RoomsScreen() at "/rooms" in Shell {
  live all_rooms = await Server.progress.by_room()
  live complete = @all_rooms.filter(it => it.is_complete)
  live waiting = @all_rooms.filter(it => not it.is_complete and not it.boxes.is_empty())
  live all_boxes = @all_rooms.flat_map(it => copy it.boxes)
  var is_adding = false

  <title>"Rooms"</title>
  <main class="flow">
    <div class="row heading">
      <hgroup>
        <h1>"Rooms"</h1>
        if not @all_boxes.is_empty() {
          <p>"{@complete.size} of {@complete.size + @waiting.size} complete"</p>
        }
      </hgroup>
      <button class="primary" on.click={@is_adding = true}>
        <Icon name={icons.plus}/>"Add rooms"
      </button>
    </div>
    if @all_rooms.is_empty() {
      <div class="empty">
        <Icon name={icons.door_open}/>
        <p>"Start by adding the new office's rooms, so that staff can choose one for each box."</p>
      </div>
    }
    if not @all_boxes.is_empty() { <StageBar rows={@all_boxes}/> }
    <RoomGroup id="waiting" heading="Still waiting" rooms={@waiting}/>
    <RoomGroup id="complete" heading="Complete" rooms={@complete}/>
    <RoomGroup
      id="unused"
      heading="No boxes yet"
      rooms={@all_rooms.filter(it => it.boxes.is_empty())}
    />
    if @is_adding { <NewRoomDialog on.close={@is_adding = false}/> }
  </main>
}

// The bar fills from the left as the move goes on.
const bar_order: List<Stage> = [
  :found, :delivered, :on_cart, :packed, :wrong_room, :unrecorded, :elsewhere, :missing,
]

view StageBar(rows: [BoxRow]) {
  live counts = bar_order.map(stage => (stage, rows.count(row => row.box.stage == stage)))

  <div class="stack">
    <div class="stage-bar" aria-hidden="true">
      for (stage, count) in @counts.filter(it => it.1 > 0) key stage {
        <span class="is-{stage.name}" style.flex-grow="{count}"></span>
      }
    </div>
    <dl class="legend">
      for (stage, count) in @counts.filter(it => it.1 > 0) key stage {
        <div class="is-{stage.name}"><dt>{stage.label}</dt><dd>"{count}"</dd></div>
      }
    </dl>
  </div>
}

view RoomGroup(heading: Str, rooms: [RoomProgress], ...section) {
  if not rooms.is_empty() {
    <section ...>
      <h2>{heading}</h2>
      <ul class="tiles">
        for shown in rooms key shown.room.id { <RoomCard shown={shown}/> }
      </ul>
    </section>
  }
}

view RoomCard(shown: RoomProgress) {
  <li class="card stack room" class.complete={shown.is_complete}>
    <div class="row">
      <div>
        <h3><a class="covers-row" href="/rooms/{shown.room.id}">{shown.room.name}</a></h3>
        <small class="muted">{shown.room.floor}</small>
      </div>
      if not shown.boxes.is_empty() { <FoundCount shown={shown}/> }
    </div>
    <div class="pieces">
      for row in shown.boxes key row.box.id {
        stage = stage_with_room(row.box)
        <a
          class="is-{row.box.stage.name}"
          href="/box/{row.box.id}"
          aria-label="Box {row.box.number}: {stage}"
          data-tip="{row.box.owner}: {stage}"
        >
          "{row.box.number}"
        </a>
      }
    </div>
  </li>
}

fn stage_with_room(box: ListedBox) -> Text {
  if box.stage is :elsewhere and box.found_in is some(room) {
    return "{box.stage.label}, in {room}"
  }

  box.stage.label
}

pub view FoundCount(shown: RoomProgress) {
  <span class="badge end" class.success={shown.is_complete}>
    if shown.is_complete { <Icon name={icons.check}/> }
    "{shown.boxes.count(row => row.box.stage is :found)} of {shown.boxes.size} found"
  </span>
}
