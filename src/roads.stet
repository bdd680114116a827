// Building a rally's road, and opening the rally once it's ready.
import calls { Edit, Seen }
import server/backend { User }
import server/private_rows { Private }
import ../share/road { Road, length_of }
import ../share/terms { StageNumber, Terms }
import ./access
import ./state { Rally, SavedRoad, Stage, State }

// All that an organizer decides before a rally opens.
pub data Design { terms: Terms, road: Road }

fn design_of(db: State, user: User, id: Str) -> Design {
  Stage { surface, word_limit, .. } = access.stage_of(db, user, id, 1)
  terms = Terms { title: access.rally(db, user, id).title, surface, word_limit }
  Design { terms, road: access.road(db, user, id, 1) }
}

export query design(user: User, db: State, id: Text) -> Design { design_of(db, user, id) }

export query one(user: User, db: State, rally_id: Text, stage: StageNumber) -> Road {
  access.road(db, user, rally_id, stage)
}

export mutation save(user: User, edit db: State, id: Text, change: Edit<Design>) -> Design {
  rally = access.rally_to_build(db, user, id)
  saved = change.over(design_of(db, user, id))
  Terms { title, surface, word_limit } = saved.terms
  only = Stage { surface, word_limit, length: length_of(saved.road.pieces) }
  db.rallies.put(id, Rally { ..rally, title, stages: [only] })
  db.roads.put((id, 1), Private(id, SavedRoad { road: saved.road }))
  saved
}

// Opening locks the design, so it has to be the one that the organizer is looking at.
export mutation open(user: User, edit db: State, id: Text, seen: Seen<Design>) {
  rally = access.rally_to_build(db, user, id)
  seen.check_unchanged(design_of(db, user, id))
  if rally.stages[0].length == 0 {
    fail calls.invalid("Add a piece of road before you open the rally.")
  }

  db.rallies.put(id, Rally { ..rally, status: :open })
}

export mutation delete(user: User, edit db: State, id: Text, seen: Seen<Design>) {
  _ = access.rally_to_build(db, user, id)
  seen.check_unchanged(design_of(db, user, id))
  db.rallies.remove(id)
  db.roads.remove((id, 1))
}
