// Who may see and do what. Queries and mutations get their rows from these functions, and don't
// test the user themselves. Everyone who has an account is a member of the cooperative.
import calls
import server/backend { User }
import ./roles { Role }
import ./state { Exhibition, State }

pub fn is_secretary(user: User) -> Bool { user.role >= Role.secretary.rank() }

// ## Exhibitions
// Every member may see them all. The exports that change one take `Staff`, which is a secretary.

// Newest first, each with its id.
pub fn exhibitions(db: State) -> List<(Text, Exhibition)> {
  db.exhibitions.all().reversed().to_list()
}
