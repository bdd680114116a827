// Proves that no query's reply depends on a road, notes or a run that its caller may not see.
// Nothing calls this. secrecy.tests tries the same on the whole server, including its mutations.
import server/backend { User }
import server/private_rows { Private }
import ./access
import ./overall
import ./pace_notes
import ./pairs
import ./rallies
import ./roads
import ./runs
import ./sight { has_earned_replays, has_earned_road, holds_notes, is_over }
import ./standings
import ./state { AttemptKey, StageKey, SavedNotes, SavedRoad, SavedRun, State }
import ./swaps

// Every query about a rally, with its arguments. Add a case for each new one. For one that also
// reads the accounts, this calls the function that it passes to `database.read`.
pub type Query =
  | rallies(disabled_ids: Set<Text>)
  | rally(Text)
  | design(Text)
  | pairs(Text)
  | addresses(Text)
  | lineup(Text)
  | road(StageKey)
  | notes(StageKey)
  | standings(StageKey)
  | only_standings(Text)
  | overall(StageKey)
  | replay(AttemptKey)

// Swapping a stage's road for any other changes nothing for someone who could still drive it, who
// never did, or whose pair hasn't reached it.
pub fn road_changes_no_reply(
  db: State,
  user: User,
  query: Query,
  key: StageKey,
  road: Private<SavedRoad>,
) -> ProofOnly<Bool> fails nothing {
  claim result

  var other = copy db

  // allow(lost-edit): it's only there to be compared.
  other.roads.put(key, road)
  is_same = gets_same_reply(db, other, user, query)
  proof_only(is_same or has_earned_road(db, user.id, key.0, key.1))
}

pub fn notes_change_no_reply(
  db: State,
  user: User,
  query: Query,
  key: AttemptKey,
  notes: Private<SavedNotes>,
) -> ProofOnly<Bool> fails nothing {
  claim result

  var other = copy db

  // allow(lost-edit): it's only there to be compared.
  other.notes.put(key, notes)
  is_same = gets_same_reply(db, other, user, query)
  proof_only(
    is_same or holds_notes(db, user.id, key) or has_earned_replays(db, user.id, key.0, key.1)
  )
}

// Once a rally is over, its standings tell everyone what a run came to. The overall standings are
// left out, since a proof can't compare a `map` inside a `map`. `overall.after` claims who gets
// those, and just which totals they have.
pub fn run_changes_no_reply(
  db: State,
  user: User,
  query: Query,
  key: AttemptKey,
  run: Private<SavedRun>,
) -> ProofOnly<Bool> fails nothing {
  claim result

  var other = copy db

  // allow(lost-edit): it's only there to be compared.
  other.runs.put(key, run)
  is_same = gets_same_reply(db, other, user, query)
  spec is_public = query is :standings(_) | :only_standings(_) and is_over(db, key.0)
  proof_only(
    is_same or is_public or query is :overall(_) or has_earned_replays(db, user.id, key.0, key.1)
  )
}

fn gets_same_reply(a: State, b: State, user: User, query: Query) -> ProofOnly<Bool> {
  match query {
    :rallies(disabled_ids) =>
      agree(a, b, db => rallies.listed(user, db, id => disabled_ids.has(id)))
    :rally(id) => agree(a, b, db => rallies.one(user, db, id))
    :design(id) => agree(a, b, db => roads.design(user, db, id))
    :pairs(id) => agree(a, b, db => pairs.list(user, db, id))
    :addresses(id) => agree(a, b, db => access.players_to_identify(db, user, id))
    :lineup(id) => agree(a, b, db => swaps.lineup(user, db, id))
    :road(key) => agree(a, b, db => roads.one(user, db, key.0, key.1))
    :notes(key) => agree(a, b, db => pace_notes.own(user, db, key.0, key.1))
    :standings(key) => agree(a, b, db => standings.list(user, db, key.0, key.1))
    :only_standings(id) => agree(a, b, db => standings.of_only_stage(user, db, id))
    :overall(key) => agree(a, b, db => overall.after(user, db, key.0, key.1))
    :replay(key) => agree(a, b, db => runs.replay(user, db, key.0, key.1, key.2))
  }
}

// A refusal could give a secret away too, so it's compared as a reply is.
type Outcome<T, E> = replied(T) | refused(E)

fn agree<T, E>(a: State, b: State, ask: fn(State) -> T fails E) -> ProofOnly<Bool> {
  (first, second) = (outcome(() => ask(a)), outcome(() => ask(b)))
  proof_only(identical(first, second))
}

fn outcome<T, E>(ask: fn() -> T fails E) -> Outcome<T, E> {
  :replied(ask() catch refusal { return :refused(refusal) })
}
