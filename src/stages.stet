// How far along a box is. This is worked out from its record, and is never saved.
import ./records { Box }

pub table Stage | label: Str {
  packed        | "Packed"
  on_cart       | "On a cart"
  delivered     | "Delivered"
  wrong_room    | "In the wrong room"
  unrecorded    | "No room recorded"
  elsewhere     | "Found elsewhere"
  missing       | "Missing"
  found         | "Found"
}

// `is_load_open` is about the box's latest load.
pub fn stage_of(box: Box, is_load_open: Bool) -> Stage {
  // Nothing that a mover records makes a box count as found, or hides that it's missing.
  claim (result is :found) == (box.verdict is :found(_))
  claim (result is :missing) == (box.verdict is :missing(_))
  claim (result is :elsewhere)
    == (box.verdict is :elsewhere(find)
      and box.ticks_since_verdict == 0
      and find.room_id != box.room_id)

  if box.verdict is :found(_) { return :found }
  if box.verdict is :missing(_) { return :missing }
  if box.current_find() is some(find) {
    return if find.room_id == box.room_id { :delivered } else { :elsewhere }
  }

  trip = box.trips.last() else return :packed
  match trip.left {
    some(left) => if left.room_id == box.room_id { :delivered } else { :wrong_room }
    none => if is_load_open { :on_cart } else { :unrecorded }
  }
}
