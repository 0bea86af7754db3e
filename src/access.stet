// Who may see and do what. Queries and mutations get their rows from these functions, and don't
// test the user themselves.
import server/backend { User }
import server/private_rows
import ./records { Box, Contents }
import ./roles { Role }
import ./state { State }

// The crew are the movers and the coordinator.
pub fn is_crew(user: User) -> Bool { user.role >= Role.mover.rank }
pub fn is_coordinator(user: User) -> Bool { user.role >= Role.coordinator.rank }

pub fn own_boxes(db: State, user: User) -> List<(Text, Box)> {
  db.boxes.all_with_key(it => it.owner, user.id).to_list()
}

// What's in a box. It's none for anyone but the note's owner, including the coordinator.
pub fn contents(db: State, user: User, box_id: Str) -> Contents? {
  claim if result is not none { db.contents.row(box_id)?.owner == user.id }

  note = try db.contents.get(box_id)
  note.read(private_rows.read_as(user.id))
}
