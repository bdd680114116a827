// Committing a pair's one run on a stage, and playing it back.
import calls
import server/backend { Tx, User }
import server/private_rows { Private }
import ../share/car { Speed, section_length }
import ../share/notes { PinnedNote }
import ../share/road { Road }
import ../share/run { Run, drive, perfect }
import ../share/terms { StageNumber }
import ./access
import ./pairs { Crew, crew_on }
import ./post
import ./sight { drives }
import ./state { Pair, Rally, SavedRun, Stage, State }

// `plan` has a speed for each section. Returns the pair's id, which is also its replay's.
export mutation commit(
  user: User,
  edit db: State,
  edit tx: Tx,
  rally_id: Text,
  stage: StageNumber,
  plan: List<Speed>,
) -> Text {
  // The run is saved for the caller's own pair and the stage that they named, with just the speeds
  // that they sent.
  claim if succeeds {
    db.pairs.row((rally_id, result)) is some(pair)
      and drives(pair, user.id, stage)
      and db.runs.row((rally_id, stage, result)) is some(stored)
      and stored.read(private_rows.read_as(rally_id)) is some(saved)
      and saved.run.splits.size == plan.size
      and every i, split in saved.run.splits { split.target == plan[i] }
  }

  entry = access.entry_to_play(db, user, rally_id, stage, :driver)
  Stage { surface, length, .. } = access.stage_of(db, user, rally_id, stage)
  sections = length / section_length
  if plan.size != sections {
    fail calls.invalid("Give a speed for each of the {sections} sections.")
  }

  // The run is spent before the road is looked at, so no refusal can say anything about the road.
  moved_on = after_run(entry.pair, access.rally(db, user, rally_id))
  db.pairs.put(entry.key, moved_on)
  driven = drive(surface, access.road(db, user, rally_id, stage).safe_speeds(), plan)
  prove entry.key.0 == rally_id
  db.runs.put((rally_id, stage, entry.key.1), Private(rally_id, SavedRun { run: driven }))
  post.tell_of_run(edit tx, rally_id, entry.pair, moved_on)
  entry.key.1
}

fn after_run(pair: Pair, rally: Rally) -> Pair {
  if pair.stage >= rally.stages.size { return Pair { ..pair, turn: :finished } }
  Pair { ..pair, stage: pair.stage + 1, turn: :writing }
}

pub data Replay { crew: Crew, road: Road, notes: List<PinnedNote>, run: Run, perfect: Run }

export query replay(
  user: User,
  db: State,
  rally_id: Text,
  stage: StageNumber,
  pair_id: Text,
) -> Replay {
  driven = access.run(db, user, (rally_id, stage, pair_id))
  course = access.road(db, user, rally_id, stage)
  Replay {
    crew: crew_on(db, pair_id, access.pair(db, user, rally_id, pair_id), stage),
    notes: access.notes(db, user, (rally_id, stage, pair_id)),
    run: driven,
    perfect: perfect(access.stage_of(db, user, rally_id, stage).surface, course.safe_speeds()),
    road: course,
  }
}
