// The crew's list of missing boxes.
import icons { Icon }
import widgets/relative_time { RelativeTime }
import ../../src/searches { MissingBox }
import ./box_parts { Carton, Sighting, whereabouts }
import ./layout { Shell }
import ./search_panel { why_no_rooms }

view MissingScreen() at "/missing" in Shell {
  live reports = await Server.searches.missing()

  <title>"Missing boxes"</title>
  <main class="flow">
    <header>
      <hgroup>
        <h1>"Missing boxes"</h1>
        <p>"Each has the rooms that received its companions, with the likeliest first."</p>
      </hgroup>
      <a class="button" href="/stray"><Icon name={icons.eye}/>"Seen a box?"</a>
    </header>
    if @reports.is_empty() {
      <div class="empty"><Icon name={icons.package_check}/><p>"Nothing is missing."</p></div>
    }
    <ul class="tiles">
      for report in @reports key report.box.id { <MissingCard report={report}/> }
    </ul>
  </main>
}

view MissingCard(report: MissingBox) {
  live box = report.box

  <li class="card stack report">
    <div class="row">
      <Carton number={@box.number}/>
      <div>
        <a
          class="covers-row"
          href="/box/{@box.id}"
          aria-label="Box {@box.number}, for {@box.room.name}"
        >
          <strong>"For {@box.room.name}"</strong>
        </a>
        <p class="muted">"{@box.owner} · "<RelativeTime at={report.reported_at} is_past={true}/></p>
      </div>
    </div>
    <div class="row"><Sighting box={@box}/><small class="muted">{whereabouts(@box)}</small></div>
    if report.search is some(search) and not search.rooms.is_empty() {
      <ol>
        for lead in search.rooms key lead.room.id {
          <li>
            if lead.searched_by is none {
              <strong>{lead.room.name}</strong>
              <span class="muted">" · {lead.companions.with_noun("companion", "companions")}"</span>
            } else {
              <span class="muted"><s>{lead.room.name}</s>" · searched"</span>
            }
          </li>
        }
      </ol>
    } else {
      <p>{why_no_rooms(report.search)}</p>
    }
  </li>
}
