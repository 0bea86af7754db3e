// Who may see and do what. Queries and mutations get their rows from these functions, and don't
// test the user themselves.
import server/backend { User }
import ./roles { Role }

// The crew are the movers and the coordinator.
pub fn is_crew(user: User) -> Bool { user.role >= Role.mover.rank }
pub fn is_coordinator(user: User) -> Bool { user.role >= Role.coordinator.rank }
