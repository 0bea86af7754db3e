// All that a box's own screen shows.
import server/backend { User }
import ./access
import ./boxes { ListedBox }
import ./records { Contents }
import ./state { State }

// `contents` is only there for the box's owner.
pub data BoxDetails { box: ListedBox, contents: Contents?, may_edit: Bool, may_remove: Bool }

export query get(user: User, db: State, id: Text) -> BoxDetails {
  box = access.box_to_see(db, user, id)
  is_in_charge = access.is_in_charge(user, box)
  BoxDetails {
    box: ListedBox(db, id, box),
    contents: access.contents(db, user, id),
    may_edit: is_in_charge and box.verdict is not :found(_),
    may_remove: is_in_charge and box.trips.is_empty(),
  }
}
