// The list of rallies, and starting a new one.
import server/backend { Tx, User }
import ../share/terms { Terms }
import ./access
import ./account
import ./state { Rally, State, Status }

// A rally as one user sees it.
pub data Summary {
  key id: Text,
  terms: Terms,
  length: Int,
  status: Status,
  organizer: Text,
  may_see_road: Bool,
}

fn summary(db: State, user: User, id: Str, rally: Rally) -> Summary {
  Summary {
    id,
    terms: rally.terms,
    length: rally.length,
    status: rally.status,
    organizer: account.name_of(db, rally.organizer_id),
    may_see_road: access.may_see_road(db, user, id),
  }
}

export query list(user: User, db: State) -> List<Summary> {
  access.rallies(db, user).map(((id, rally)) => summary(db, user, id, rally))
}

export query one(user: User, db: State, id: Text) -> Summary {
  summary(db, user, id, access.rally(db, user, id))
}

// Returns the new rally's id.
export mutation create(user: User, edit db: State, edit tx: Tx, terms: Terms) -> Text {
  id = tx.new_id()
  db.rallies.insert(id, Rally { organizer_id: user.id, terms })
  id
}
