// Building a rally's stages, and opening the rally once it's ready.
import calls { Edit, Seen }
import server/backend { User }
import server/private_rows { Private }
import ../share/road { Road, length_of }
import ../share/terms { StageNumber, Surface, Title, WordLimit, max_stages, stage_numbers }
import ./access
import ./invariants
import ./state { Rally, SavedRoad, Stage, State }

// `id` stays with a stage while the organizer moves it about.
pub data StageDesign { key id: Int, surface: Surface, word_limit: WordLimit, road: Road }

// All that an organizer decides before a rally opens.
pub data Design { title: Title, stages: List<StageDesign> }
  where stages.size >= 1, "A rally needs at least one stage.",
    stages.size <= max_stages, "A rally can have at most 6 stages."

fn design_of(db: State, user: User, id: Str) -> Design {
  rally = access.rally(db, user, id)

  // Any refusal comes here, since secrecy.stet's proofs can't follow one out of a `map`.
  _ = access.road(db, user, id, rally.stages.size)
  stages = stage_numbers(rally.stages.size).map(number => {
    stage = rally.stages[number - 1]
    StageDesign {
      id: stage.id,
      surface: stage.surface,
      word_limit: stage.word_limit,
      road: access.road(db, user, id, number) catch _ {
        panic("the last road comes after the rest")
      },
    }
  })

  Design { title: rally.title, stages }
}

export query design(user: User, db: State, id: Text) -> Design { design_of(db, user, id) }

export query one(user: User, db: State, rally_id: Text, stage: StageNumber) -> Road {
  access.road(db, user, rally_id, stage)
}

export mutation save(user: User, edit db: State, id: Text, change: Edit<Design>) -> Design {
  rally = access.rally_to_build(db, user, id)
  saved = change.over(design_of(db, user, id))
  stages = saved.stages.map(it => Stage {
    id: it.id,
    surface: it.surface,
    word_limit: it.word_limit,
    length: length_of(it.road.pieces),
  })

  prove every i, stage in stages {
    stage.length == saved.stages[i].road.pieces.sum(piece => piece.length)
  }

  db.rallies.put(id, Rally { ..rally, title: saved.title, stages })
  replace_roads(edit db, id, saved.stages)
  prove every number: StageNumber {
    invariants.has_true_length((id, number), db.rallies.row(id), db.roads.row((id, number)))
  }

  saved
}

fn replace_roads(edit db: State, id: Str, stages: [StageDesign]) {
  claim every number: StageNumber { has_road_of(db, id, number, stages) }

  for number in 1..=max_stages {
    invariant every done: StageNumber {
      if done < number { has_road_of(db, id, done, stages) }
    }

    if stages.get(number - 1) is some(stage) {
      db.roads.put((id, number), Private(id, SavedRoad { road: stage.road }))
    } else {
      db.roads.remove((id, number))
    }
  }
}

spec fn has_road_of(db: State, id: Str, number: StageNumber, stages: [StageDesign]) -> Bool {
  stored = db.roads.row((id, number)) else return number > stages.size
  number <= stages.size
    and stored.read(private_rows.read_as(id)) is some(saved)
    and identical(saved.road, stages[number - 1].road)
}

// Opening locks the design, so it has to be the one that the organizer is looking at.
export mutation open(user: User, edit db: State, id: Text, seen: Seen<Design>) {
  rally = access.rally_to_build(db, user, id)
  seen.check_unchanged(design_of(db, user, id))
  if rally.stages.find_where(stage => stage.length == 0) is some(at) {
    if rally.stages.size > 1 { fail calls.invalid("Stage {at + 1} has no road.") }
    fail calls.invalid("Add a piece of road before you open the rally.")
  }

  db.rallies.put(id, Rally { ..rally, status: :open })
}

export mutation delete(user: User, edit db: State, id: Text, seen: Seen<Design>) {
  _ = access.rally_to_build(db, user, id)
  seen.check_unchanged(design_of(db, user, id))
  db.rallies.remove(id)
  replace_roads(edit db, id, [])
}
