// What a change to the saved data may do. `State.rules` holds every change to each of these, and
// rules.tests breaks each on purpose. In the closures, `was` is none for a row that's being added,
// and `now` is none for one that's being removed.
import server/private_rows
import ../share/notes { are_on_road, words_used }
import ../share/run { drive }
import ../share/terms { max_stages, stage_numbers }
import ./roles { Role }
import ./state { Pair, Rally, State, max_under_way }

// The data before and after a change, and who made it.
pub data Change { before: read State, after: read State, user_id: Text, rank: Int }

fn Change.is_organizer(self, rally_id: Str) -> Bool {
  @before.rallies.get(rally_id)?.organizer_id == @user_id
}

fn Change.is_staff_with_no_seat(self, rally_id: Str) -> Bool {
  @rank >= Role.staff.rank()
    and @before.pairs.find(it => it.player, (rally_id, @user_id)) is none
    and @after.pairs.find(it => it.player, (rally_id, @user_id)) is none
}

pub fn Change.by_organizer_or_staff(self) -> Bool {
  @after.rallies.all_changes(@before.rallies, (id, was, now) => {
    is_closing = was is some(previous)
      and previous.status == :open
      and now == Rally { ..previous, status: :over }
    if is_closing and @is_staff_with_no_seat(id) { return true }
    (was is none or was?.organizer_id == @user_id)
      and (now is none or now?.organizer_id == @user_id)
  })
}

pub fn Change.rallies_go_forward(self) -> Bool {
  @after.rallies.all_changes(@before.rallies, (_, was, now) => {
    previous = was else return now?.status == :building
    match previous.status {
      :building => now?.status != :over
      :open => now == Rally { ..previous, status: :over }
      :over => false
    }
  })
}

// Only a new rally is tested, so that someone who is already over the limit can finish theirs.
pub fn Change.limits_rallies(self) -> Bool {
  @after.rallies.all_new_values(
    @before.rallies,
    rally => rally.organizer_id,
    organizer_id => @after.rallies.count_by(it => it.under_way, organizer_id) <= max_under_way,
  )
}

pub fn Change.keeps_roads(self) -> Bool {
  @after.roads.all_changes(@before.roads, (key, _, _) => {
    @is_organizer(key.0) and @before.rallies.get(key.0)?.status == :building
  })
}

pub fn Change.in_open_rally(self) -> Bool {
  @after.pairs.all_changes(@before.pairs, (key, was, now) => {
    rally = @before.rallies.get(key.0) else return false
    seats_organizer = (now?.navigator_id == rally.organizer_id
        and was?.navigator_id != rally.organizer_id)
      or (now?.driver_id == rally.organizer_id and was?.driver_id != rally.organizer_id)
    rally.status == :open and not seats_organizer
  })
}

// Once a pair is admitted its partners are fixed, since one of them has seen a road.
pub fn Change.keeps_seats(self) -> Bool {
  @after.pairs.all_changes(@before.pairs, (key, was, now) => {
    if was is some(pair) and pair.turn != :forming {
      return now?.navigator_id == pair.navigator_id and now?.driver_id == pair.driver_id
    }

    is_turned_away = now is none and @is_organizer(key.0)
    is_turned_away
      or (@is_own_move(was?.navigator_id, now?.navigator_id)
        and @is_own_move(was?.driver_id, now?.driver_id))
  })
}

fn Change.is_own_move(self, was: Text?, now: Text?) -> Bool {
  was == now or (was is none and now == @user_id) or (was == @user_id and now is none)
}

// A navigator can see a stage's road as soon as their pair reaches it, so they mustn't drive it.
pub fn Change.fixes_seats(self) -> Bool {
  @after.pairs.all_changes(@before.pairs, (_, was, now) => {
    previous = was else return true
    stage_numbers(max_stages).all(stage => {
      not previous.has_reached(stage)
        or (now?.navigator_on(stage) == previous.navigator_on(stage)
          and now?.driver_on(stage) == previous.driver_on(stage))
    })
  })
}

// One partner takes up the other's offer for that very stage, which is then spent.
pub fn Change.swaps_by_consent(self) -> Bool {
  @after.pairs.all_changes(@before.pairs, (key, was, now) => {
    pair = now else return true
    stage_numbers(max_stages).all(stage => {
      if pair.swapped.has(stage) == (was?.swapped.has(stage) == true) { return true }
      @before.offers.get((key.0, stage, key.1)) is some(offer)
        and offer.maker_id != @user_id
        and was?.has_partner(offer.maker_id) == true
        and was?.has_partner(@user_id) == true
        and not @after.offers.has((key.0, stage, key.1))
    })
  })
}

// An offer is made in its maker's own name, and is never edited.
pub fn Change.keeps_offers(self) -> Bool {
  @after.offers.all_changes(@before.offers, (key, was, now) => {
    @before.pairs.get((key.0, key.2)) is some(pair)
      and pair.turn != :forming
      and pair.has_partner(@user_id)
      and @before.rallies.get(key.0) is some(rally)
      and rally.status == :open
      and key.1 <= rally.stages.size
      and (now is none or (was is none and now?.maker_id == @user_id))
  })
}

// Only a run takes a pair to the next stage, and only a run on the last one finishes it.
pub fn Change.takes_turns(self) -> Bool {
  @after.pairs.all_changes(@before.pairs, (key, was, now) => {
    if stays_put(was, now) { return true }
    (from, to) = (was?.stage else 1, now?.stage else 1)
    has_next = @before.rallies.get(key.0) is some(rally) and from < rally.stages.size
    match (was?.turn else :forming, now?.turn else :forming) {
      (:forming, :forming) => true
      (:forming, :writing) => to == from and @is_organizer(key.0)
      (:writing, :driving) => to == from and was?.navigator_on(from) == @user_id
      (:driving, :writing) => to == from + 1 and has_next and was?.driver_on(from) == @user_id
      (:driving, :finished) => to == from and not has_next and was?.driver_on(from) == @user_id
      else => false
    }
  })
}

// Whether the pair is still at the same turn on the same stage.
fn stays_put(was: Pair?, now: Pair?) -> Bool { now?.turn == was?.turn and now?.stage == was?.stage }

pub fn Change.locks_notes(self) -> Bool {
  @after.notes.all_changes(@before.notes, (key, _, _) => {
    @before.pairs.get((key.0, key.2)) is some(pair)
      and pair.stage == key.1
      and pair.turn == :writing
      and pair.navigator_on(key.1) == @user_id
      and @before.rallies.get(key.0)?.status == :open
  })
}

pub fn Change.limits_notes(self) -> Bool {
  @after.notes.all_changes(@before.notes, (key, _, now) => {
    stored = now else return true
    @after.rallies.get(key.0) is some(rally)
      and rally.stage(key.1) is some(stage)
      and stored.read(private_rows.read_as(key.0)) is some(saved)
      and words_used(saved.pinned) <= stage.word_limit
      and are_on_road(saved.pinned, stage.length)
  })
}

// A stage's run is added just as the driver's turn there ends, which `takes_turns` lets only the
// driver do, and once.
pub fn Change.allows_one_run(self) -> Bool {
  only_at_finish = @after.runs.all_changes(@before.runs, (key, _, now) => {
    now is not none
      and @before.pairs.get((key.0, key.2)) is some(pair)
      and pair.stage == key.1
      and pair.turn == :driving
      and @after.pairs.get((key.0, key.2))?.has_driven(key.1) == true
  })

  no_finish_without = @after.pairs.all_changes(@before.pairs, (key, was, now) => {
    pair = was else return true
    pair.turn != :driving or stays_put(was, now) or @after.runs.has((key.0, pair.stage, key.1))
  })

  only_at_finish and no_finish_without
}

pub fn Change.runs_are_true(self) -> Bool {
  @after.runs.all_changes(@before.runs, (key, _, now) => {
    reader = private_rows.read_as(key.0)
    @after.rallies.get(key.0) is some(rally)
      and rally.stage(key.1) is some(stage)
      and @after.roads.get((key.0, key.1)) is some(stored_road)
      and stored_road.read(reader)?.road.safe_speeds() is some(safe_speeds)
      and now is some(stored_run)
      and stored_run.read(reader) is some(saved)
      and saved.run.splits.size == safe_speeds.size
      and saved.run == drive(stage.surface, safe_speeds, saved.run.plan())
  })
}
