// Who may see and do what. Queries and mutations get their rows from these functions, and don't
// test the user themselves.
import server/backend { User }
import ./state { Rally, State }

fn may_see_rally(user: User, rally: Rally) -> Bool {
  rally.status != :building or rally.organizer_id == user.id
}

// Returns the rallies that the user may know of, with their ids, newest first.
pub fn rallies(db: State, user: User) -> List<(Text, Rally)> {
  db.rallies.all().reversed().to_list().filter(((_, rally)) => may_see_rally(user, rally))
}
