// The crew's list of boxes that are in the wrong rooms.
import icons { Icon }
import ../../share/names_as_read { is_found_by }
import ../../src/fetching { Clue, Pickup, Stray }
import ./box_parts { Carton, FragileMark, StageBadge }
import ./haul_messages { TakeThemAll }
import ./layout { Shell }

view FetchScreen(edit search: Text = "") at "/fetch" in Shell {
  live pickups = await Server.fetching.list()
  live box_count = @pickups.sum(pickup => pickup.boxes.size)

  // A search leaves out whole rooms, so a room never shows only some of its boxes.
  live shown = @pickups.filter(pickup => {
    is_found_by(pickup.room.name, @search) or is_found_by(pickup.room.floor, @search)
  })

  // This is a copy from when the button was pressed, so a box that's listed later isn't taken
  // unseen.
  var taking: Pickup? = none

  <title>"To fetch"</title>
  <main class="flow narrow">
    <hgroup>
      <h1>"To fetch"</h1>
      if @box_count > 0 {
        <p>
          "{@box_count.with_noun("box", "boxes")} in {@pickups.size.with_noun("room", "rooms")}"
        </p>
      }
    </hgroup>
    if @pickups.is_empty() {
      <div class="empty">
        <Icon name={icons.package_check}/><p>"No box is known to be in the wrong room."</p>
      </div>
    } else {
      <input
        type="search"
        class="find-room"
        aria-label="Find a room"
        placeholder="Find by room or floor"
        value={edit @search}
      />
      if @shown.is_empty() { <p class="empty">"No room on the list matches that."</p> }
    }
    <div>
      for pickup in @shown key pickup.room.id row_height 500 {
        <PickupSection pickup={pickup} on.take={@taking = pickup}/>
      }
    </div>
    <TakeThemAll taking={edit @taking}/>
  </main>
}

view PickupSection(pickup: Pickup, on.take) {
  <section class="pickup">
    <header>
      <hgroup><h2>{pickup.room.name}</h2><p>{pickup.room.floor}</p></hgroup>
      <button
        aria-label="Take them all from {pickup.room.name}"
        disabled={pickup.boxes.all(stray => stray.obstacle is not none)}
        on.click={on.take()}
      >
        <Icon name={icons.baggage_claim}/>"Take them all"
      </button>
    </header>
    <ul>
      for stray in pickup.boxes row_height 84 { <StrayRow stray={stray}/> }
    </ul>
  </section>
}

table clue_label(clue: Clue) -> Str {
  :seen  => "Seen here"
  :found => "Found here"
  :left  => "Left here"
}

view StrayRow(stray: Stray) {
  <li class="stray">
    <Carton number={stray.number}/>
    <div>
      <span class="row">
        <a
          class="covers-row"
          href="/box/{stray.id}"
          aria-label="Box {stray.number}, for {stray.belongs_in}"
        >
          <strong>"For {stray.belongs_in}"</strong>
        </a>
        if stray.is_missing { <StageBadge stage={:missing}/> }
        if stray.is_fragile { <FragileMark/> }
      </span>
      <small>"{stray.owner}'s box"</small>
      <small>"{clue_label(stray.clue)} by {stray.said_by}"</small>
      if stray.obstacle is some(reason) { <small class="warning">{reason}</small> }
    </div>
  </li>
}
