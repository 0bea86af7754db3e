// The rooms of the new office. Everyone chooses from them, and the coordinator keeps the list.
import calls { Edit, Seen }
import unicode
import server/backend { Staff, Tx, User }
import ../share/names_as_read
import ./records { Floor, Room, RoomName }
import ./state { State }

pub data RoomDetails { name: RoomName, floor: Floor }
pub data ListedRoom { key id: Text, name: RoomName, floor: Floor }

pub fn ListedRoom.new(id: Str, room: Room) -> ListedRoom {
  ListedRoom { id, name: room.name, floor: room.floor }
}

// A room that's named in a box's record.
pub fn in_use(db: State, id: Str) -> ListedRoom {
  ListedRoom(id, db.rooms.get(id) else panic("a room that has boxes isn't removed"))
}

pub fn find(db: State, id: Str) -> ListedRoom {
  ListedRoom(id, db.rooms.get(id) else fail calls.not_found("That room has been removed."))
}

pub fn named(db: State, name: Str) -> ListedRoom? {
  // A saved room's name leads back to that room.
  claim every id: Text {
    if db.rooms.row(id)?.name == name { result?.id == id and result?.name == name }
  }

  (id, room) = try db.rooms.find(it => it.name, unicode.name_key(name))
  ListedRoom(id, room)
}

pub spec fn is_only_one_named(db: State, id: Text, name: Text) -> Bool {
  every other: Text {
    if db.rooms.row(other)?.name == name { other == id }
  }
}

pub fn check_exists(db: State, id: Str) {
  if not db.rooms.has(id) {
    fail calls.invalid("That room has been removed. Choose another.", field: "room_id")
  }
}

pub fn in_name_order(db: State) -> List<ListedRoom> {
  claim every (id, _) in db.rooms.entries() {
    any room in result { room.id == id }
  }

  claim every room in result { db.rooms.row(room.id)?.name == room.name }
  claim result.all_distinct(room => room.id)

  listed = db.rooms.all().to_list().map(((id, room)) => ListedRoom(id, room))
  listed.sorted_by(room => names_as_read.order_key(room.name))
}

export query list(_: User, db: State) -> List<ListedRoom> { in_name_order(db) }

export mutation add(_: Staff, edit db: State, edit tx: Tx, details: RoomDetails) -> Text {
  id = tx.new_id()
  save(edit db, id, details)
  id
}

export mutation update(
  _: Staff,
  edit db: State,
  id: Text,
  change: Edit<RoomDetails>,
) -> RoomDetails {
  save(edit db, id, change.over(details_of(db, id)))
  details_of(db, id)
}

export mutation remove(_: Staff, edit db: State, seen: Seen<ListedRoom>) {
  room = find(db, seen.value.id)
  seen.check_unchanged(room)
  if db.is_room_in_use(room.id) {
    fail calls.invalid(
      "{room.name} can't be removed, since boxes belong there, or have been left or found there."
    )
  }

  db.rooms.remove(room.id)
}

fn details_of(db: State, id: Str) -> RoomDetails {
  room = find(db, id)
  RoomDetails { name: room.name, floor: room.floor }
}

fn save(edit db: State, id: Str, details: RoomDetails) {
  if names_as_read.as_it_reads(details.name).is_empty() {
    fail calls.invalid("Enter the room's name.", field: "name")
  }

  for (other_id, other) in db.rooms.all().to_list() {
    if other_id != id and names_as_read.read_the_same(other.name, details.name) {
      fail calls.invalid("There's already a room called {other.name}.", field: "name")
    }
  }

  name = RoomName.of(Text(unicode.trim(details.name))) else panic("some of the name shows")
  db.rooms.put(id, Room { name, floor: details.floor })
}
