// All that a box's own screen shows.
import server/backend { User }
import ./access
import ./boxes { ListedBox }
import ./journeys { Step }
import ./records { Contents }
import ./roles { Role }
import ./search_rule
import ./searches { Search }
import ./state { State }
import ./verdicts { Standing }

// `contents` is only there for the box's owner.
pub data BoxDetails {
  box: ListedBox,
  standing: Standing,
  journey: List<Step>,
  search: Search?,
  contents: Contents?,
  may_confirm: Bool,
  may_edit: Bool,
  may_remove: Bool,
}

export query get(user: User, db: State, id: Text) -> BoxDetails {
  claim succeeds
    == (db.boxes.row(id) is some(saved)
      and (saved.owner_id == user.id or user.role >= Role.mover.rank))
  claim if succeeds {
    db.boxes.row(id) is some(saved) and search_rule.is_search_for(db, saved, result.search)
  }

  box = access.box_to_see(db, user, id)
  is_in_charge = access.is_in_charge(user, box)
  BoxDetails {
    box: ListedBox(db, id, box),
    standing: Standing(id, box),
    journey: journeys.journey_of(db, id, box),
    search: searches.search_for(db, box),
    contents: access.contents(db, user, id),
    may_confirm: is_in_charge,
    may_edit: is_in_charge and box.verdict is not :found(_),
    may_remove: is_in_charge and box.trips.is_empty(),
  }
}
