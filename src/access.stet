// Who may do what. Queries and mutations get their rows from these functions, and don't test the
// user themselves.
import server/backend { User }
import ./state { Banquet, State }

// Everyone who is signed in sees every banquet. The key is its id.
pub fn banquets(db: State, _user: User) -> Map<Text, Banquet> { db.banquets.all().to_map() }
