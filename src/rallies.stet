// The list of rallies, and starting a new one.
import server/backend { Tx, User }
import ../share/terms { Terms }
import ./access
import ./account
import ./state { Rally, State, Status }

pub data Summary { key id: Text, terms: Terms, status: Status, organizer: Text }

export query list(user: User, db: State) -> List<Summary> {
  access.rallies(db, user).map(((id, rally)) => Summary {
    id,
    terms: rally.terms,
    status: rally.status,
    organizer: account.name_of(db, rally.organizer_id),
  })
}

// Returns the new rally's id.
export mutation create(user: User, edit db: State, edit tx: Tx, terms: Terms) -> Text {
  id = tx.new_id()
  db.rallies.insert(id, Rally { organizer_id: user.id, terms })
  id
}
