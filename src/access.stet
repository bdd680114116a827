// Who may see and do what. Queries and mutations get their rows from these functions, and don't
// test the user themselves.
import calls
import server/backend { User }
import server/private_rows
import ../share/notes { PinnedNote }
import ../share/road { Road }
import ../share/run { Run }
import ../share/terms { StageNumber }
import ./roles { Role }
import ./sight {
  awaits_admission, awaits_own_driver, has_earned_replays, has_earned_road, has_yet_to_reach,
  saved_total, stages_driven, has_yet_to_drive, holds_notes, is_open, is_over, organizes,
}
import ./state { AttemptKey, Stage, Offer, Pair, PairKey, Rally, Seat, Turn, State, max_under_way }

// ## Rallies

const only_the_organizer = "Only the organizer can do that."

pub fn is_organizer(user: User, saved: Rally) -> Bool { saved.organizer_id == user.id }

fn may_see_rally(user: User, saved: Rally) -> Bool {
  saved.status != :building or is_organizer(user, saved)
}

fn is_staff(user: User) -> Bool { user.role >= Role.staff.rank() }

// Returns the rallies for the user's first screen, with their ids, newest first. `is_disabled` is
// asked about an account's id.
pub fn rallies(db: State, user: User, is_disabled: fn(Str) -> Bool) -> List<(Text, Rally)> {
  // secrecy.stet's proofs can follow a read of `db` in a `map`, but not in a `filter`.
  judged = db.rallies.all().reversed().to_list().map(((id, saved)) => {
    (id, saved, is_listed(db, user, id, saved, is_disabled(saved.organizer_id)))
  })

  judged.filter(it => it.2).map(it => (it.0, it.1))
}

fn is_listed(db: State, user: User, id: Str, saved: Rally, has_disabled_organizer: Bool) -> Bool {
  if is_organizer(user, saved) or entry(db, user, id) is not none { return true }
  match saved.status {
    :building => false
    :open => is_staff(user) or not has_disabled_organizer
    :over => has_run_on_any_stage(db, id) and not has_disabled_organizer
  }
}

fn has_run_on_any_stage(db: State, rally_id: Str) -> Bool {
  db.pairs.all().under(rally_id).values().any(found => found.run_count() > 0)
}

pub fn rally(db: State, user: User, id: Str) -> Rally {
  if db.rallies.get(id) is some(saved) and may_see_rally(user, saved) { return saved }
  fail calls.not_found("There's no such rally.")
}

pub fn stage_of(db: State, user: User, rally_id: Str, stage: StageNumber) -> Stage {
  rally(db, user, rally_id).stage(stage) else fail calls.not_found("There's no such stage.")
}

pub fn check_may_organize(db: State, user: User) {
  if db.rallies.count_by(it => it.under_way, user.id) >= max_under_way {
    fail calls.forbidden(
      "You already have {max_under_way} rallies under way. Close or delete one first."
    )
  }
}

pub fn own_rally(db: State, user: User, id: Str) -> Rally {
  saved = rally(db, user, id)
  if not is_organizer(user, saved) { fail calls.forbidden(only_the_organizer) }
  saved
}

pub fn rally_to_build(db: State, user: User, id: Str) -> Rally {
  saved = own_rally(db, user, id)
  if saved.status != :building {
    fail calls.forbidden("This rally has already opened, so it can't be changed or deleted.")
  }

  saved
}

pub fn own_open_rally(db: State, user: User, id: Str) -> Rally {
  saved = own_rally(db, user, id)
  check_is_open(saved)
  saved
}

pub fn may_close(db: State, user: User, id: Str, saved: Rally) -> Bool {
  saved.status == :open and closing_refusal(db, user, id, saved) is none
}

pub fn rally_to_close(db: State, user: User, id: Str) -> Rally {
  saved = rally(db, user, id)
  if closing_refusal(db, user, id, saved) is some(reason) { fail calls.forbidden(reason) }
  check_is_open(saved)
  saved
}

// Staff can end a rally that's been abandoned, but with a seat they could shut out their rivals.
fn closing_refusal(db: State, user: User, id: Str, saved: Rally) -> Text? {
  if is_organizer(user, saved) { return none }
  if not is_staff(user) { return only_the_organizer }
  if entry(db, user, id) is not none { return "You can't close a rally that you have a seat in." }
  none
}

fn check_is_open(saved: Rally) {
  match saved.status {
    :building => fail calls.forbidden("This rally hasn't opened yet.")
    :open => {}
    :over => fail calls.forbidden("This rally is over.")
  }
}

// ## Pairs
// Whoever can see a rally can see who is in it, which stage they're on, and whose turn it is.

// A user's own pair, and the seat that they entered in.
pub data Entry { key: PairKey, pair: Pair, entered_as: Seat }

pub fn Entry.seat_on(self, stage: StageNumber) -> Seat { @pair.seat_on(stage, @entered_as) }
pub fn Entry.partner_id(self) -> Text? { @pair.who_entered_as(@entered_as.other()) }

pub fn entry(db: State, user: User, rally_id: Str) -> Entry? {
  (key, found) = try db.pairs.find(it => it.player, (rally_id, user.id))
  entered_as: Seat = if found.driver_id == user.id { :driver } else { :navigator }
  Entry { key, pair: found, entered_as }
}

// Returns a rally's pairs, oldest first.
pub fn pairs(db: State, user: User, rally_id: Str) -> List<(PairKey, Pair)> {
  _ = rally(db, user, rally_id)
  db.pairs.all().under(rally_id).to_list()
}

pub fn pair(db: State, user: User, rally_id: Str, id: Str) -> Pair {
  _ = rally(db, user, rally_id)
  db.pairs.get((rally_id, id)) else fail calls.not_found("That pair is no longer in the rally.")
}

pub fn check_may_enter(db: State, user: User, rally_id: Str) {
  saved = rally(db, user, rally_id)
  check_is_open(saved)
  if is_organizer(user, saved) {
    fail calls.forbidden("You can't enter your own rally, since you know the road.")
  }

  if entry(db, user, rally_id) is not none {
    fail calls.forbidden("You already have a seat in this rally.")
  }
}

fn own_entry(db: State, user: User, rally_id: Str) -> Entry {
  _ = rally(db, user, rally_id)
  entry(db, user, rally_id) else fail calls.forbidden("You don't have a seat in this rally.")
}

pub fn entry_to_leave(db: State, user: User, rally_id: Str) -> Entry {
  check_is_open(rally(db, user, rally_id))
  own = own_entry(db, user, rally_id)
  check_is_forming(own.pair)
  own
}

// Returns a pair for the organizer to admit or turn away.
pub fn pair_to_judge(db: State, user: User, rally_id: Str, id: Str) -> Pair {
  _ = own_open_rally(db, user, rally_id)
  found = pair(db, user, rally_id, id)
  check_is_forming(found)
  found
}

// Returns the ids of the players whose email addresses the user may see.
pub fn players_to_identify(db: State, user: User, rally_id: Str) -> List<Text> {
  claim succeeds == (organizes(db, user.id, rally_id) and is_open(db, rally_id))
  claim if succeeds {
    every id in result { awaits_admission(db, id, rally_id) }
  }

  claim if succeeds {
    every id: Text {
      if awaits_admission(db, id, rally_id) { result.has(id) }
    }
  }

  _ = own_open_rally(db, user, rally_id)
  forming = pairs(db, user, rally_id).filter(it => it.1.turn == :forming)
  prove every it in forming {
    db.pairs.row((rally_id, it.0.1)) == it.1 and it.1.turn == :forming
  }

  forming.filter_map(it => it.1.navigator_id) + forming.filter_map(it => it.1.driver_id)
}

fn check_is_forming(found: Pair) {
  if found.turn != :forming {
    fail calls.forbidden("The pair has been admitted, so its seats can't be changed.")
  }
}

const not_admitted = "Your pair hasn't been admitted yet."
const not_reached = "Your pair hasn't reached that stage."

// Returns the user's entry, if it's their turn in this seat on this stage.
pub fn entry_to_play(
  db: State,
  user: User,
  rally_id: Str,
  stage: StageNumber,
  seat: Seat,
) -> Entry {
  check_is_open(rally(db, user, rally_id))
  own = own_entry(db, user, rally_id)
  if own.seat_on(stage) != seat { fail calls.forbidden("Only your {seat.name} can do that.") }
  turn = own.pair.turn_on(stage) else fail calls.forbidden(not_reached)
  if turn_refusal(seat, turn) is some(reason) { fail calls.forbidden(reason) }
  own
}

table turn_refusal(seat: Seat, turn: Turn) -> Str? {
  _          | :forming  => not_admitted
  :navigator | :writing  => none
  :navigator | _         => "The notes have been handed over, so they're locked."
  :driver    | :writing  => "The notes haven't been handed over yet."
  :driver    | :driving  => none
  :driver    | :finished => "You've already driven your one run."
}

// ## Swaps
// Only a pair's partners see its offers, and its seats on the stages that are ahead.

pub fn admitted_entry(db: State, user: User, rally_id: Str) -> Entry {
  own = own_entry(db, user, rally_id)
  if own.pair.turn == :forming { fail calls.forbidden(not_admitted) }
  own
}

pub fn may_swap(db: State, own: Entry, stage: StageNumber) -> Bool {
  db.rallies.get(own.key.0)?.status == :open and swap_refusal(own.pair, stage) is none
}

pub fn entry_to_swap(db: State, user: User, rally_id: Str, stage: StageNumber) -> Entry {
  saved = rally(db, user, rally_id)
  check_is_open(saved)
  own = admitted_entry(db, user, rally_id)
  if saved.stages.size == 1 {
    fail calls.forbidden("Seats can only be swapped in a rally of several stages.")
  }

  _ = stage_of(db, user, rally_id, stage)
  if swap_refusal(own.pair, stage) is some(reason) { fail calls.forbidden(reason) }
  own
}

// It's too late even before there are notes. Nor does the reason say whether there are any, since
// the driver isn't told that.
fn swap_refusal(found: Pair, stage: StageNumber) -> Text? {
  if found.has_driven(stage) { return "Your pair has already driven that stage." }
  if found.has_reached(stage) {
    return "Your pair has reached that stage, so its navigator may have seen the road."
  }

  none
}

pub fn is_own_offer(user: User, offer: Offer) -> Bool { offer.maker_id == user.id }

pub fn check_may_accept(own: Entry, offer: Offer) {
  if own.partner_id() != offer.maker_id {
    fail calls.forbidden("Only your partner can accept your offer.")
  }
}

// ## Roads

pub fn may_see_road(db: State, user: User, rally_id: Str, stage: StageNumber) -> Bool {
  own = entry(db, user, rally_id) else return db.rallies.get(rally_id)?.organizer_id == user.id
  match own.seat_on(stage) {
    :navigator => own.pair.has_reached(stage)
    :driver => own.pair.has_driven(stage)
  }
}

pub fn road(db: State, user: User, rally_id: Str, stage: StageNumber) -> Road {
  claim if has_yet_to_drive(db, user.id, rally_id, stage) { fails }
  claim if has_yet_to_reach(db, user.id, rally_id, stage) { fails }
  claim if succeeds { has_earned_road(db, user.id, rally_id, stage) }

  _ = stage_of(db, user, rally_id, stage)
  if not may_see_road(db, user, rally_id, stage) {
    if entry(db, user, rally_id) is some(own) and own.pair.turn_on(stage) is none {
      fail calls.forbidden(not_reached)
    }

    fail calls.forbidden(
      "This road is only shown to navigators, and to drivers who have driven it."
    )
  }

  stored = db.roads.get((rally_id, stage)) else return Road {}
  stored.read(private_rows.read_as(rally_id))?.road else panic("a road belongs to its rally")
}

// ## Notes

pub fn own_notes(db: State, user: User, rally_id: Str, stage: StageNumber) -> List<PinnedNote> {
  notes(db, user, (rally_id, stage, own_entry(db, user, rally_id).key.1))
}

pub fn notes(db: State, user: User, key: AttemptKey) -> List<PinnedNote> {
  // Until notes are handed over only their navigator reads them, and until the run only the pair.
  spec are_own = holds_notes(db, user.id, key)
  claim if succeeds
      and db.pairs.row((key.0, key.2)) is some(owners)
      and key.1 > stages_driven(owners) {
    are_own
  }

  // Another pair's notes describe the road, so they're kept just as its replay is.
  claim if succeeds and not are_own { has_earned_replays(db, user.id, key.0, key.1) }
  claim if succeeds and not are_own { has_earned_road(db, user.id, key.0, key.1) }
  claim if has_yet_to_drive(db, user.id, key.0, key.1) and not are_own { fails }
  claim if awaits_own_driver(db, user.id, key.0, key.1) and not are_own { fails }
  claim if has_yet_to_reach(db, user.id, key.0, key.1) and not are_own { fails }

  found = pair(db, user, key.0, key.2)
  turn = found.turn_on(key.1) else fail calls.forbidden(not_reached)
  may_read = match turn {
    :forming | :writing => found.navigator_on(key.1) == user.id
    :driving => found.has_partner(user.id)
    :finished => may_see_replays(db, user, key.0, key.1)
  }

  if not may_read {
    fail calls.forbidden("The notes haven't been handed over to you.")
  }

  stored = db.notes.get(key) else return []
  stored.read(private_rows.read_as(key.0))?.pinned else panic("notes belong to their rally")
}

// ## Runs

// A navigator waits for their own driver, or they could copy the notes that did best.
pub fn may_see_replays(db: State, user: User, rally_id: Str, stage: StageNumber) -> Bool {
  is_still_playing = db.rallies.get(rally_id)?.status != :over
    and entry(db, user, rally_id) is some(own)
    and not own.pair.has_driven(stage)
  may_see_road(db, user, rally_id, stage) and not is_still_playing
}

pub fn run(db: State, user: User, key: AttemptKey) -> Run {
  claim if has_yet_to_drive(db, user.id, key.0, key.1) { fails }
  claim if has_yet_to_reach(db, user.id, key.0, key.1) { fails }
  claim if awaits_own_driver(db, user.id, key.0, key.1) { fails }
  claim if succeeds { has_earned_road(db, user.id, key.0, key.1) }
  claim if succeeds { has_earned_replays(db, user.id, key.0, key.1) }

  _ = stage_of(db, user, key.0, key.1)
  if not may_see_replays(db, user, key.0, key.1) {
    fail calls.forbidden("Replays are only shown to pairs who have had their own run.")
  }

  stored = db.runs.get(key) else fail calls.not_found("That pair hasn't driven.")
  stored.read(private_rows.read_as(key.0))?.run else panic("a run belongs to its rally")
}

// Times are sealed like replays until the end, since even a total hints at how fast the road is.
pub fn may_see_times(db: State, user: User, rally_id: Str, stage: StageNumber) -> Bool {
  db.rallies.get(rally_id)?.status == :over or may_see_replays(db, user, rally_id, stage)
}

// What a run came to, which says nothing of where on the road anything happened.
pub data Score { total: Int, penalties: Int, slides: Int }

// Returns none if there's no such run, or while the times are sealed.
pub fn score(db: State, user: User, key: AttemptKey) -> Score? {
  spec is_shown_early = result is not none and not is_over(db, key.0)
  claim if is_shown_early { has_earned_replays(db, user.id, key.0, key.1) }

  // So a member can't read them first, and take a driver's seat afterwards.
  claim if is_shown_early { has_earned_road(db, user.id, key.0, key.1) }
  claim if has_yet_to_drive(db, user.id, key.0, key.1) { not is_shown_early }
  claim if awaits_own_driver(db, user.id, key.0, key.1) { result is none }
  claim if result is some(shown) { saved_total(db, key) == shown.total }

  if not may_see_times(db, user, key.0, key.1) { return none }
  stored = try db.runs.get(key)
  driven = stored.read(private_rows.read_as(key.0))?.run else panic("a run belongs to its rally")
  Score { total: driven.total, penalties: driven.penalties(), slides: driven.slides() }
}
