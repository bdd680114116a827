// Listing rallies, starting a new one and closing one.
import calls { Seen }
import server/backend { Request, Tx, User }
import ../share/terms { StageNumber, Surface, Terms, stage_numbers }
import ./access
import ./account
import ./sight { is_over, may_end }
import ./state { Rally, Stage, State, Status, database }
import ./steps { Step, organizers_step, players_step }

// How many pairs have been admitted, and how many of those have driven every stage.
pub data Progress { admitted: Int, finished: Int }

// A stage as one user sees it.
pub data StageSummary {
  key number: StageNumber,
  surface: Surface,
  word_limit: Int,
  length: Int,
  may_see_road: Bool,
  may_see_replays: Bool,
  may_see_times: Bool,
}

// A rally as one user sees it. `own_stage` is the one that their pair is on, once it's admitted.
pub data Summary {
  key id: Text,
  title: Text,
  stages: List<StageSummary>,
  status: Status,
  organizer: Text,
  progress: Progress,
  step: Step,
  pair_id: Text?,
  own_stage: StageNumber?,
  may_close: Bool,
}

fn summary(db: State, user: User, id: Str, rally: Rally) -> Summary {
  entry = access.entry(db, user, id)
  Summary {
    id,
    title: rally.title,
    stages: stage_numbers(rally.stages.size)
      .map(number => stage_summary(db, user, id, number, rally.stages[number - 1])),
    status: rally.status,
    organizer: account.name_of(db, rally.organizer_id),
    progress: progress(db, user, id),
    step: step(db, user, id, rally),
    pair_id: entry.map(own => own.key.1),
    own_stage: if entry is some(own) and own.pair.turn != :forming { own.pair.stage } else { none },
    may_close: access.may_close(db, user, id, rally),
  }
}

fn stage_summary(
  db: State,
  user: User,
  id: Str,
  number: StageNumber,
  stage: Stage,
) -> StageSummary {
  StageSummary {
    number,
    surface: stage.surface,
    word_limit: stage.word_limit,
    length: stage.length,
    may_see_road: access.may_see_road(db, user, id, number),
    may_see_replays: access.may_see_replays(db, user, id, number),
    may_see_times: access.may_see_times(db, user, id, number),
  }
}

fn progress(db: State, user: User, id: Str) -> Progress {
  turns = access.pairs(db, user, id).map(((_, pair)) => pair.turn)
  Progress {
    admitted: turns.count(turn => turn != :forming),
    finished: turns.count(turn => turn == :finished),
  }
}

fn step(db: State, user: User, id: Str, rally: Rally) -> Step {
  if access.is_organizer(user, rally) {
    pairs = access.pairs(db, user, id)
    is_waiting = pairs.any(((_, pair)) => pair.turn == :forming and pair.is_full())
    return organizers_step(rally.status, is_waiting)
  }

  entry = access.entry(db, user, id) else return if rally.status == :open { :enter } else { :over }
  players_step(rally.status, entry.pair.turn, entry.seat_on(entry.pair.stage), entry.pair.is_full())
}

// A query that takes `db` can't read the accounts, so this one fetches both.
export query list(user: User, request: Request) -> List<Summary> {
  accounts = database.members()
  database.read(request, db => listed(user, db, id => accounts.get(id)?.disabled == true))
}

pub fn listed(user: User, db: State, is_disabled: fn(Str) -> Bool) -> List<Summary> {
  access.rallies(db, user, is_disabled).map(((id, rally)) => summary(db, user, id, rally))
}

export query one(user: User, db: State, id: Text) -> Summary {
  summary(db, user, id, access.rally(db, user, id))
}

// Returns the new rally's id.
export mutation create(user: User, edit db: State, edit tx: Tx, terms: Terms) -> Text {
  access.check_may_organize(db, user)
  id = tx.new_id()
  first = Stage { surface: terms.surface, word_limit: terms.word_limit, length: 0 }
  db.rallies.insert(id, Rally { organizer_id: user.id, title: terms.title, stages: [first] })
  id
}

// Closing shuts out the pairs that haven't driven, so the caller has to know how many there are.
export mutation close(user: User, edit db: State, id: Text, seen: Seen<Progress>) {
  // Just these people can close a rally, and only a screen that's out of date can stop them.
  spec is_allowed = may_end(old db, user.id, user.role, id)
  claim if succeeds { is_allowed and is_over(db, id) }
  claim if is_allowed and seen.value == progress(old db, user, id) { succeeds }

  // Whoever closes it, no road, seat, note or run changes.
  claim identical(db, State { ..old db, rallies: db.rallies })

  rally = access.rally_to_close(db, user, id)
  seen.check_unchanged(progress(db, user, id))
  db.rallies.put(id, Rally { ..rally, status: :over })
}
