// Boxes, as their owners add them and look after them.
import calls { Edit, Seen }
import server/backend { Tx, User }
import server/private_rows { Private }
import ./access
import ./account
import ./edit_rule { changes_only }
import ./records { Box, BoxNumber, Contents }
import ./roles { Role }
import ./rooms { ListedRoom }
import ./sightings
import ./stages { Stage }
import ./state { State }
import ./verdicts { Standing }

// What's written on the outside of a box.
pub data Label { number: BoxNumber, room_id: Text, is_fragile: Bool = false }

// `load`, `is_load_open` and `left_in` are about its latest trip. `found_in` is where it was found
// elsewhere, unless a tick has overridden that.
pub data ListedBox {
  key id: Text,
  number: BoxNumber,
  owner: Text,
  room: ListedRoom,
  is_fragile: Bool,
  stage: Stage,
  load: Int?,
  is_load_open: Bool,
  left_in: Text?,
  seen_in: Text?,
  found_in: Text?,
}

pub fn ListedBox.new(db: State, id: Str, box: Box) -> ListedBox {
  trip = box.trips.last()
  is_load_open = trip is some(latest) and db.is_open(latest.load)
  ListedBox {
    id,
    number: box.number,
    owner: account.name_of(db, box.owner_id),
    room: rooms.in_use(db, box.room_id),
    is_fragile: box.is_fragile,
    stage: stages.stage_of(box, is_load_open),
    load: trip?.load,
    is_load_open,
    left_in: if trip?.left is some(left) { rooms.in_use(db, left.room_id).name } else { none },
    seen_in: sightings.current_room(db, id, box),
    found_in: if box.current_find() is some(find) {
      rooms.in_use(db, find.room_id).name
    } else {
      none
    },
  }
}

export query list(user: User, db: State) -> List<ListedBox> {
  claim succeeds == (user.role >= Role.mover.rank)

  access.all_boxes(db, user).map(((id, box)) => ListedBox(db, id, box))
}

// A box in a list where it can be confirmed. `contents` is blank for all but its owner.
pub data BoxRow { box: ListedBox, standing: Standing, contents: Text }

pub fn BoxRow.new(db: State, id: Str, box: Box, contents: Str = "") -> BoxRow {
  claim result.box.id == id

  BoxRow { box: ListedBox(db, id, box), standing: Standing(id, box), contents }
}

export query mine(user: User, db: State) -> List<BoxRow> {
  // It has all of the user's boxes, and nobody else's.
  claim succeeds and every row in result { db.boxes.row(row.box.id)?.owner_id == user.id }
  claim succeeds and every id: Text {
    if db.boxes.row(id)?.owner_id == user.id {
      any row in result { row.box.id == id }
    }
  }

  owned = access.own_boxes(db, user)
  rows = owned.map(((id, box)) => {
    BoxRow(db, id, box, contents: access.contents(db, user, id) else "")
  })

  // Each of their boxes has a row.
  prove rows.size == owned.size and every i in 0..owned.size { rows[i].box.id == owned[i].0 }
  rows.sorted_by(row => row.box.number)
}

// A number for the user's next box, if any is left. Which numbers are taken is no secret.
export query next_number(user: User, db: State) -> BoxNumber? {
  own_numbers = access.own_boxes(db, user).map(((_, box)) => box.number)
  free_number(db, after: own_numbers.max() else 0)
}

export mutation add(
  user: User,
  edit db: State,
  edit tx: Tx,
  label: Label,
  contents: Contents,
) -> Text {
  access.check_may_add_box(db, user)
  id = tx.new_id()
  check_label(db, id, label)
  Label { number, room_id, is_fragile } = label
  db.boxes.insert(id, Box { number, owner_id: user.id, room_id, is_fragile, packed_at: tx.now })
  db.contents.insert(id, Private(user.id, contents))
  id
}

export mutation relabel(user: User, edit db: State, id: Text, change: Edit<Label>) -> Label {
  claim if succeeds { changes_only(old db, db, id, :label) }

  box = access.box_to_change(db, user, id)

  // Otherwise a room could become complete through a box that never reached it.
  if box.verdict is :found(_) {
    fail calls.invalid("Box {box.number} has been confirmed found. Take that back to edit it.")
  }

  label =
    change.over(Label { number: box.number, room_id: box.room_id, is_fragile: box.is_fragile })
  check_label(db, id, label)
  Label { number, room_id, is_fragile } = label
  db.boxes.put(id, Box { ..box, number, room_id, is_fragile })
  label
}

export mutation set_contents(
  user: User,
  edit db: State,
  id: Text,
  change: Edit<Contents>,
) -> Contents {
  saved = access.contents(db, user, id) else fail calls.not_found(access.no_such_box)
  contents = change.over(saved)
  db.contents.put(id, Private(user.id, contents))
  contents
}

export mutation remove(user: User, edit db: State, seen: Seen<ListedBox>) {
  id = seen.value.id
  box = access.box_to_change(db, user, id)

  // Its trips may be needed to find another box.
  if not box.trips.is_empty() {
    fail calls.invalid("Box {box.number} has been on a load, so it can't be removed.")
  }

  seen.check_unchanged(ListedBox(db, id, box))
  db.boxes.remove(id)
  db.contents.remove(id)
  db.sightings.remove(id)
}

fn check_label(db: State, id: Str, label: Label) {
  rooms.check_exists(db, label.room_id)
  if db.boxes.find(it => it.number, label.number) is some((other_id, _)) and other_id != id {
    free = free_number(db, after: label.number)
    hint = free.map(number => "{number} is free.") else "Every number is taken."
    fail calls.invalid("There's already a box {label.number}. {hint}", field: "number")
  }
}

// The next number that no box has. Past the highest that's allowed, it starts again from 1.
fn free_number(db: State, after: Int) -> BoxNumber? {
  first_unused(db, from: after + 1) else first_unused(db, from: 1)
}

fn first_unused(db: State, from: Int) -> BoxNumber? {
  var number = from
  while db.boxes.count_by(it => it.number, number) > 0 { number += 1 }
  BoxNumber.of(number)
}
