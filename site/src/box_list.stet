// Boxes to confirm, as an owner sees theirs and the coordinator sees a room's.
import ../../src/boxes { BoxRow }
import ./box_parts { Carton, FragileMark, Sighting, StageBadge, whereabouts }
import ./verdict_buttons { VerdictButtons }

// What tells one row from another.
pub type Title = room | owner

pub view BoxList(rows: [BoxRow], titled_by: Title) {
  <ul class="list boxes">
    for row in rows key row.box.id {
      title: Text = match titled_by {
        :room => "For {row.box.room.name}"
        :owner => "{row.box.owner}'s box"
      }
      <Row row={row} title={title}/>
    }
  </ul>
}

view Row(row: BoxRow, title: Str) {
  live box = row.box

  <li tabindex="-1">
    <Carton number={@box.number}/>
    <div>
      <span class="row title">
        <a
          class="covers-row"
          href="/box/{@box.id}"
          aria-label="Box {@box.number}, for {@box.room.name}"
        >
          <strong>{title}</strong>
        </a>
        <StageBadge stage={@box.stage}/>
        <Sighting box={@box}/>
        if @box.is_fragile { <FragileMark/> }
      </span>
      if not row.contents.is_blank() { <p>{row.contents}</p> }
      if @box.stage is not :found { <small>{whereabouts(@box)}</small> }
    </div>
    <VerdictButtons standing={row.standing} is_in_list={true}/>
  </li>
}
