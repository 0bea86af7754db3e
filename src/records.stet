// The rows that the server saves. A form shows the message that follows each `where`.

pub type UserName = Text
  where not it.is_blank() and it.char_count() <= 100, "Enter a name of up to 100 characters."

pub type RoomName = Text
  where not it.is_blank() and it.char_count() <= 60, "Enter a name of up to 60 characters."

pub type Floor = Text where it.char_count() <= 60, "Keep this to 60 characters."
pub type CartName = Text where it.char_count() <= 40, "Keep this to 40 characters."
pub type BoxNumber = Int where 1 <= it <= 99_999, "Enter a number from 1 to 99,999."
pub type Contents = Text where it.char_count() <= 500, "Keep this to 500 characters."

// Anyone can join, so no one account may use up the numbers or swamp the crew's lists.
pub const max_boxes_each = 1000

// Who did something, and when.
pub data Stamp { user_id: Text, at: Moment }

pub data Room { name: RoomName, floor: Floor }

// One cartload. Its boxes are those that have a Trip with its number.
pub data Load { cart: CartName, started: Stamp, closed: Stamp? = none }

// Someone's word that a box is in a room.
pub data Placing { room_id: Text, stamp: Stamp }

// A box's ride on one load. `left` is none until a mover records where they left it.
pub data Trip { load: Int, loaded: Stamp, left: Placing? = none }

// What a box's owner or the coordinator has said about it. Only `found` confirms it, and
// `elsewhere` says that it has turned up in a room that wasn't its own.
pub type Verdict = awaited | missing(Stamp) | found(Stamp) | elsewhere(Placing)

// A room where someone has looked for a box that went missing from this load.
pub data SearchedRoom { load: Int, room_id: Text, user_id: Text }

pub data Box {
  number: BoxNumber,
  owner_id: Text,
  room_id: Text,  // where it belongs
  is_fragile: Bool = false,
  packed_at: Moment,
  trips: List<Trip> = [],  // oldest first
  verdict: Verdict = :awaited,
  searched: List<SearchedRoom> = [],

  // How many of its trips began after its verdict. Only a find depends on this, and sightings.stet
  // says why.
  ticks_since_verdict: Size = 0,
}

// The code and its claims both call these two, so each says by itself what it means.
pub fn Box.trip_on(self, load: Int) -> Trip? {
  claim (result is not none) == @was_on(load)
  claim if result is some(found) { found.load == load and @trips.has(found) }

  @trips.first_where(trip => trip.load == load)
}

pub fn Box.was_on(self, load: Int) -> Bool {
  claim result == any trip in @trips { trip.load == load }

  @trips.any(trip => trip.load == load)
}

// Where it was found elsewhere, unless a later tick has overridden that.
pub fn Box.current_find(self) -> Placing? {
  if @verdict is :elsewhere(find) and @ticks_since_verdict == 0 { find } else { none }
}
