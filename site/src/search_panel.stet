// Where to look for a missing box.
import ../../src/box_details { BoxDetails }
import ../../src/searches { RoomToSearch, Search, Spot }
import ./box_parts { Carton }
import ./verdict_buttons { HereButton }

pub view SearchPanel(details: BoxDetails) {
  <div class="stack search">
    <h2>"Where to look"</h2>
    if details.search is some(found) and not found.rooms.is_empty() {
      unplaced = found.companions - found.rooms.sum(lead => lead.companions)
      <p class="muted">
        "It traveled on load {found.load} with {found.companions.with_noun("other box", "other boxes")}. A stray box is often left with its companions, so start at the top."
      </p>
      <ol class="leads">
        for i, lead in found.rooms key lead.room.id {
          <LeadRow place={i + 1} lead={lead} details={details} load={found.load}/>
        }
      </ol>
      if unplaced > 0 {
        <p class="muted">"No room is recorded for {unplaced} of its companions."</p>
      }
      if found.rooms.all(lead => lead.searched_by is not none) {
        <p class="alert warning">
          "Every room has been searched. Ask the movers about load {found.load}."
        </p>
      }
    } else {
      <p>"{why_no_rooms(details.search)} The movers and the coordinator can see this report."</p>
    }
  </div>
}

pub fn why_no_rooms(search: Search?) -> Text {
  found =
    search else return "It was never ticked onto a load, so it may still be where it was packed."
  if found.companions == 0 { return "It traveled alone on load {found.load}." }
  "No room is recorded for any other box on load {found.load}."
}

view LeadRow(place: Int, lead: RoomToSearch, details: BoxDetails, load: Int) {
  live spot = Spot { box_id: details.box.id, load, room_id: lead.room.id }
  live is_searched =
    Server.searches.set_searched.pending_for(@spot)?.is_searched else (lead.searched_by is not none)

  <li class.searched={@is_searched}>
    <span class="place" aria-hidden="true">"{place}"</span>
    <div>
      <div class="row">
        <h3>{lead.room.name}</h3>
        <span class="muted">{lead.room.floor}</span>
        if lead.room.id == details.box.room.id { <span class="badge">"Where it belongs"</span> }
      </div>
      <div class="row companions">
        <strong>{lead.companions.with_noun("companion", "companions")}</strong>
        for number in lead.numbers { <Carton number={number}/> }
      </div>
    </div>
    <div class="answers">
      if details.may_confirm {
        <HereButton standing={details.standing} room={lead.room}/>
      }
      <label>
        <input
          type="checkbox"
          aria-label="Searched {lead.room.name}"
          checked={@is_searched}
          on.change={Server.searches.set_searched(@spot, checked)}
        />
        <span>
          "Searched" if lead.searched_by is some(name) { <small>"by {name}"</small> }
        </span>
      </label>
    </div>
  </li>
}
