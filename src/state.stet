// What the server saves, and the rules that it follows. Rows are held in memory, and each change is
// synced to a log on disk before the reply is sent.
import server/members
import server/private_rows { Private }
import server/saved_state
import server/store
import ../share/notes { PinnedNote }
import ../share/progress
import ../share/road { Road }
import ../share/run { Run }
import ../share/terms { StageNumber, Surface, Terms, Title, WordLimit, max_stages }
import ./invariants
import ./roles { Role }
import ./rules

// A form shows the message that follows each `where`.
pub type UserName = Text
  where not it.is_blank() and it.char_count() <= 100, "Enter a name of up to 100 characters."

pub type Status = building | open | over

// `length` is in meters, and is all that a driver is told about the road. `id` is only for the
// organizer's form, and everything else goes by a stage's number.
pub data Stage { id: Int = 0, surface: Surface, word_limit: WordLimit, length: Size }

pub data Rally { organizer_id: Text, title: Title, stages: List<Stage>, status: Status = :building }
  where 1 <= stages.size <= max_stages

pub fn Rally.stage(self, number: StageNumber) -> Stage? { @stages.get(number - 1) }

pub Rally is store.Row {
  version = 2

  fn upgrade(take old: RallyV1) -> Rally {
    only = Stage {
      surface: old.terms.surface,
      word_limit: old.terms.word_limit,
      length: old.length,
    }

    Rally {
      organizer_id: old.organizer_id,
      title: old.terms.title,
      stages: [only],
      status: old.status,
    }
  }
}

// A rally as it was saved before there were stages.
data RallyV1 { organizer_id: Text, terms: Terms, length: Size = 0, status: Status = :building }

pub RallyV1 is store.Row

// How many rallies that aren't over one member may organize.
pub const max_under_way = 10

// `under_way` is the organizer's id, for a rally that isn't over.
pub data RallyIndexes { under_way: store.Index<Text> }

pub RallyIndexes is store.Indexes<Text, Rally> {
  fn add_keys(edit self, _id: Text, rally: Rally) {
    if rally.status != :over { @under_way.add(rally.organizer_id) }
  }
}

// The rally's id, and then the stage.
pub type StageKey = (Text, StageNumber)

pub data SavedRoad { road: Road }

pub type Seat = navigator | driver

pub fn Seat.other(self) -> Seat {
  if self == :driver { :navigator } else { :driver }
}

// A pair is forming until it's admitted. On each stage it's then the navigator's turn, and then the
// driver's. It has finished once it has driven the last.
pub type Turn = forming | writing | driving | finished

// The ids are by the seats that the partners entered in, and each has the other's on the stages
// that are `swapped`. `stage` is the latest that the pair has reached, or the first while it's
// forming.
pub data Pair {
  navigator_id: Text? = none,
  driver_id: Text? = none,
  turn: Turn = :forming,
  stage: StageNumber = 1,
  swapped: Set<StageNumber> = Set(),
}
  where navigator_id != driver_id,
    turn == :forming or (navigator_id is not none and driver_id is not none),
    turn != :forming or stage == 1

// A turn was called a stage when pairs were first saved.
pub Pair is store.Row {
  turn as "stage"
  stage as "stage_number"
}

pub fn Pair.is_full(self) -> Bool { @navigator_id is not none and @driver_id is not none }

pub fn Pair.has_partner(self, user_id: Str) -> Bool {
  @navigator_id == user_id or @driver_id == user_id
}

pub fn Pair.who_entered_as(self, seat: Seat) -> Text? {
  if seat == :driver { @driver_id } else { @navigator_id }
}

// The seat on this stage of whoever entered in `entered_as`. A swap goes both ways, so this also
// gives the seat that a stage's navigator or driver entered in.
pub fn Pair.seat_on(self, stage: StageNumber, entered_as: Seat) -> Seat {
  if @swapped.has(stage) { entered_as.other() } else { entered_as }
}

pub fn Pair.navigator_on(self, stage: StageNumber) -> Text? {
  @who_entered_as(@seat_on(stage, :navigator))
}

pub fn Pair.driver_on(self, stage: StageNumber) -> Text? {
  @who_entered_as(@seat_on(stage, :driver))
}

pub fn Pair.run_count(self) -> Size { progress.run_count(@stage, @turn == :finished) }
pub fn Pair.has_driven(self, stage: StageNumber) -> Bool { stage <= @run_count() }
pub fn Pair.has_reached(self, stage: StageNumber) -> Bool { @turn != :forming and stage <= @stage }

// How far the pair has got with one stage, or none if that's still ahead of it.
pub fn Pair.turn_on(self, stage: StageNumber) -> Turn? {
  if stage > @stage { return none }
  if @has_driven(stage) { Turn.finished } else { @turn }
}

// The rally's id, and then the pair's.
pub type PairKey = (Text, Text)

// `player` is a rally's id and a user's. It's unique, so nobody has two seats in one rally.
pub data PairIndexes { player: store.Index<(Text, Text)> }

pub PairIndexes is store.Indexes<PairKey, Pair> {
  fn add_keys(edit self, key: PairKey, pair: Pair) {
    if pair.navigator_id is some(id) { @player.add_unique((key.0, id)) }
    if pair.driver_id is some(id) { @player.add_unique((key.0, id)) }
  }
}

// One pair's go at one stage: the rally's id, the stage, and then the pair's id.
pub type AttemptKey = (Text, StageNumber, Text)

// They're in the order that they come on the road.
pub data SavedNotes { pinned: List<PinnedNote> }

pub data SavedRun { run: Run }

// One partner's offer to swap seats for a stage. `id` tells it apart from an earlier one that's
// still on a screen.
pub data Offer { id: Text, maker_id: Text }

// Only access.stet can look inside the private rows. Each one's owner is its rally's id.
pub type State {
  // By user id. Show these to others, and not email addresses.
  pub names: store.Table<Text, UserName> = store.Table(),
  pub rallies: store.Table<Text, Rally, store.InMemory, RallyIndexes> = store.Table(),  // by id
  pub roads: store.Table<StageKey, Private<SavedRoad>> = store.Table(),
  pub pairs: store.Table<PairKey, Pair, store.InMemory, PairIndexes> = store.Table(),
  pub notes: store.Table<AttemptKey, Private<SavedNotes>> = store.Table(),
  pub runs: store.Table<AttemptKey, Private<SavedRun>> = store.Table(),
  pub offers: store.Table<AttemptKey, Offer> = store.Table(),
}

// Whatever was saved before there were stages belongs to stage 1.
pub State is store.Tables {
  roads as store.key_version(2, by: first_stage_of)
  notes as store.key_version(2, by: first_attempt_of)
  runs as store.key_version(2, by: first_attempt_of)
}

fn first_stage_of(rally_id: Text) -> StageKey? { (rally_id, 1) }
fn first_attempt_of(key: PairKey) -> AttemptKey? { (key.0, 1, key.1) }

pub const database = saved_state.Database<State>.new()

// Users sign in with an email address that they've shown is theirs. Their session is in a cookie.
pub const store_options: saved_state.Options = saved_state.Options {
  members: members.Options {
    token_transport: :cookie,
    names: :confirmed_emails,
    // So that an admin who leaves can be removed by another. Any admin can then demote or disable
    // the rest.
    top_role: Role.admin.rank(),
  },
}

pub State is saved_state.Stored {
  keeps_members = true
  keeps_jobs = true
  staff_role = Role.staff.rank()  // The lowest rank for an export that takes `Staff`.

  // This runs after every change, whichever mutation, job or sign-up made it. If a rule is broken,
  // nothing is saved. `stet prove` shows that nothing can break those that are `proved require`d.
  fn rules(before: State, after: State, edit tx: saved_state.Tx) {
    // A new table won't compile until it's listed here. Give it a rule too.
    State { names, rallies: _, roads: _, pairs: _, notes: _, runs: _, offers: _ } = after
    change = rules.Change { before, after, user_id: tx.user_id, rank: tx.role }

    only_own_name = names.all_changes(before.names, (member_id, _, _) => member_id == tx.user_id)
    tx.guard_rule(
      "only staff can set someone else's name",
      only_own_name or tx.role >= Role.staff.rank(),
    )

    organizers = tx.keeps_rule(
      "only its organizer changes a rally, or staff with no seat close it",
      change.by_organizer_or_staff(),
    )
    proved require organizers
    statuses = tx.keeps_rule("a rally is built, then open, then over", change.rallies_go_forward())
    proved require statuses
    quota = tx.keeps_rule("nobody starts an eleventh rally under way", change.limits_rallies())
    proved require quota
    roads = tx.keeps_rule("a road is locked once its rally opens", change.keeps_roads())
    proved require roads
    entries = tx.keeps_rule("pairs play in someone else's open rally", change.in_open_rally())
    proved require entries
    seats = tx.keeps_rule("people take and leave their own seats", change.keeps_seats())
    proved require seats
    blind = tx.keeps_rule("a stage's seats are fixed once it's reached", change.fixes_seats())
    proved require blind
    swaps = tx.keeps_rule("a swap takes both partners' consent", change.swaps_by_consent())
    proved require swaps
    offers = tx.keeps_rule("only partners make or end their offers", change.keeps_offers())
    proved require offers
    turns = tx.keeps_rule("a pair moves on one turn at a time", change.takes_turns())
    proved require turns
    locks = tx.keeps_rule("notes lock once they're handed over", change.locks_notes())
    proved require locks
    limits = tx.keeps_rule("notes fit the word limit and the road", change.limits_notes())
    proved require limits
    one_run = tx.keeps_rule("a driver has one run, which never changes", change.allows_one_run())
    proved require one_run
    tx.guard_rule("a run is what the car makes of its plan on that road", change.runs_are_true())

    // No change can make valid rows invalid, so none is refused by the invariants below.
    if not tx.skips_proof {
      proved require if invariants.is_valid(before) { invariants.is_valid(after) }
    }
  }

  // These run after the rules, and on all the rows when a new release starts.
  fn invariants(before: State, after: State, edit checks: saved_state.Checks) {
    lengths = invariants.lengths_are_true(before, after)
    checks.guard_rule("a stage is as long as its road", lengths)
    roads = invariants.opened_have_roads(before, after)
    checks.guard_rule("a rally that has opened has every road", roads)
    notes = invariants.handed_over_have_notes(before, after)
    checks.guard_rule("a pair that has handed over has notes", notes)
    runs = invariants.runs_are_in_order(before, after)
    checks.guard_rule("a pair has a run on just the stages that are behind it", runs)
  }
}
