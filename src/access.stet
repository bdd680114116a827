// Who may see and do what. Queries and mutations get their rows from these functions, and don't
// test the user themselves.
import calls
import server/backend { User }
import server/private_rows
import ../share/road { Road }
import ./state { Rally, State }

// ## Rallies

pub fn is_organizer(user: User, saved: Rally) -> Bool { saved.organizer_id == user.id }

fn may_see_rally(user: User, saved: Rally) -> Bool {
  saved.status != :building or is_organizer(user, saved)
}

// Returns the rallies that the user may know of, with their ids, newest first.
pub fn rallies(db: State, user: User) -> List<(Text, Rally)> {
  db.rallies.all().reversed().to_list().filter(((_, saved)) => may_see_rally(user, saved))
}

pub fn rally(db: State, user: User, id: Str) -> Rally {
  if db.rallies.get(id) is some(saved) and may_see_rally(user, saved) { return saved }
  fail calls.not_found("There's no such rally.")
}

pub fn own_rally(db: State, user: User, id: Str) -> Rally {
  saved = rally(db, user, id)
  if not is_organizer(user, saved) { fail calls.forbidden("Only the organizer can do that.") }
  saved
}

pub fn rally_to_build(db: State, user: User, id: Str) -> Rally {
  saved = own_rally(db, user, id)
  if saved.status != :building {
    fail calls.forbidden("This rally has already opened, so it can't be changed or deleted.")
  }

  saved
}

// ## Roads

pub fn road(db: State, user: User, rally_id: Str) -> Road {
  _ = own_rally(db, user, rally_id)
  stored = db.roads.get(rally_id) else return Road {}
  stored.read(private_rows.read_as(rally_id))?.road else panic("a road belongs to its rally")
}
