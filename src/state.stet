// The tables that the server saves. records.stet has their rows, and rules.stet says how those may
// change.
part rules
part proofs/state

import unicode
import server/members
import server/private_rows { Private }
import server/saved_state
import server/store
import ./records { Box, Contents, Load, Placing, Room, Stamp, UserName }
import ./roles { Role }

pub data RoomIndexes { name: store.Index<Text> }

pub RoomIndexes is store.Indexes<Text, Room> {
  fn add_keys(edit self, _id: Text, room: Room) { @name.add_unique(unicode.name_key(room.name)) }
}

// `room` is where a box belongs, `left_in` has each room that a mover has left it in, and
// `found_in` is where it was found elsewhere.
pub data BoxIndexes {
  number: store.Index<Int>,
  owner: store.Index<Text>,
  room: store.Index<Text>,
  left_in: store.Index<Text>,
  found_in: store.Index<Text>,
  load: store.Index<Int>,
}

pub BoxIndexes is store.Indexes<Text, Box> {
  fn add_keys(edit self, _id: Text, box: Box) {
    claim every number: Int {
      @number.has(number) == ((old @number).has(number) or number == box.number)
    }

    claim every id: Text {
      @owner.has(id) == ((old @owner).has(id) or id == box.owner_id)
    }

    claim every id: Text { @room.has(id) == ((old @room).has(id) or id == box.room_id) }
    claim every number: Int {
      @load.has(number) == ((old @load).has(number) or box.was_on(number))
    }

    claim every id: Text {
      @left_in.has(id) == ((old @left_in).has(id) or was_left_in(box, id))
    }

    claim every id: Text {
      @found_in.has(id) == ((old @found_in).has(id) or was_found_in(box, id))
    }

    @number.add_unique(box.number)
    @owner.add(box.owner_id)
    @room.add(box.room_id)
    if box.verdict is :elsewhere(find) { @found_in.add(find.room_id) }
    for trip in box.trips {
      @load.add(trip.load)
      if trip.left is some(left) { @left_in.add(left.room_id) }
    }
  }
}

spec fn was_left_in(box: Box, room_id: Text) -> Bool {
  any trip in box.trips { trip.left?.room_id == room_id }
}

spec fn was_found_in(box: Box, room_id: Text) -> Bool {
  box.verdict is :elsewhere(find) and find.room_id == room_id
}

pub type State {
  pub names: store.Table<Text, UserName> = store.Table(),  // by user id
  pub rooms: store.Table<Text, Room, store.InMemory, RoomIndexes> = store.Table(),
  pub boxes: store.Table<Text, Box, store.InMemory, BoxIndexes> = store.Table(),
  pub contents: store.Table<Text, Private<Contents>> = store.Table(),  // by the box's id
  pub sightings: store.Table<Text, Placing> = store.Table(),  // each box's latest, by its id
  pub loads: store.Table<Int, Load> = store.Table(),  // by number, counting from 1
}

pub State is store.Tables

pub fn State.is_open(self, load_number: Int) -> Bool {
  @loads.get(load_number) is some(load) and load.closed is none
}

pub fn State.is_closed(self, load_number: Int) -> Bool {
  @loads.get(load_number)?.closed is not none
}

pub fn State.boxes_on(self, load_number: Int) -> List<(Text, Box)> {
  // The index gives each of the load's boxes once, and no others.
  claim is_permutation(result, @boxes.entries().filter(((_, box)) => box.was_on(load_number)))

  aboard = @boxes.all_with_key(it => it.load, load_number).to_list()
  proof is_whole_load(self, load_number, aboard)
  aboard
}

pub fn State.is_room_in_use(self, id: Text) -> Bool {
  // Removing a room and the rule against it both ask this, so they'd share a mistake here.
  claim every box_id: Text {
    if @boxes.row(box_id) is some(box)
        and (box.room_id == id or was_left_in(box, id) or was_found_in(box, id)) {
      result
    }
  }

  @boxes.count_by(it => it.room, id) > 0
    or @boxes.count_by(it => it.left_in, id) > 0
    or @boxes.count_by(it => it.found_in, id) > 0
}

pub fn stamp(tx: saved_state.Tx) -> Stamp { Stamp { user_id: tx.user_id, at: tx.now } }

pub const database = saved_state.Database<State>.new()

// Users sign in with an email address that they've shown is theirs. Their session is in a cookie.
pub const store_options: saved_state.Options = saved_state.Options {
  members: members.Options {
    token_transport: :cookie,
    names: :confirmed_emails,
    top_role: Role.coordinator.rank,  // so that a coordinator who leaves can be removed by another
  },
}
