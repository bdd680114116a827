// Ranking the pairs by the sum of their stage totals.
import server/backend { User }
import ../share/terms { StageNumber, stage_numbers }
import ./access
import ./pairs { Crew, crew }
import ./sight { has_earned_replays, is_over, saved_total, stages_driven }
import ./standings { place_of }
import ./state { Pair, State }

// `gap` is to the leader.
pub data Placing { place: Int, sum: Int, gap: Int }

// `totals` start at stage 1. A pair has no placing while a stage is missing.
pub data Tally { crew: Crew, totals: List<Int>, placing: Placing?, is_own: Bool }

// Gives the standings after this stage, or none while its times are kept from this user.
export query after(user: User, db: State, rally_id: Text, stage: StageNumber) -> List<Tally>? {
  claim if succeeds and result is not none {
    is_over(db, rally_id) or has_earned_replays(db, user.id, rally_id, stage)
  }

  claim if succeeds and result is some(shown) { is_ranked(shown, stage) }
  claim if succeeds and result is some(shown) {
    every it in shown { has_own_totals(db, rally_id, stage, it.crew.id, it.totals) }
  }

  _ = access.stage_of(db, user, rally_id, stage)
  if not access.may_see_times(db, user, rally_id, stage) { return none }
  own_key = access.entry(db, user, rally_id)?.key
  admitted = access.pairs(db, user, rally_id).filter(((_, pair)) => pair.turn != :forming)
  prove every it in admitted {
    db.pairs.row((rally_id, it.0.1)) == it.1 and it.1.turn != :forming
  }

  tallies = admitted.map(((key, pair)) => Tally {
    crew: crew(db, key.1, pair),
    totals: totals_of(db, user, rally_id, stage, key.1, pair),
    placing: none,
    is_own: own_key == key,
  })

  rank(tallies, stage)
}

fn totals_of(
  db: State,
  user: User,
  rally_id: Str,
  last: StageNumber,
  pair_id: Str,
  pair: Pair,
) -> List<Int> {
  claim result.size == min(stages_driven(pair), last)
  claim every stage: StageNumber {
    if stage <= result.size {
      saved_total(db, (rally_id, stage, pair_id)) == result[stage - 1]
    }
  }

  stage_numbers(min(pair.run_count(), last)).map(stage => {
    access.score(db, user, (rally_id, stage, pair_id))?.total
      else panic("a stage's times come with the earlier ones")
  })
}

// Places the pairs that have `stages` totals. The rest follow, in the order that they were given.
fn rank(tallies: [Tally], stages: Int) -> List<Tally> {
  claim is_ranked(result, stages)
  claim every it in result {
    any given in tallies {
      given.crew.id == it.crew.id and identical(given.totals, it.totals)
    }
  }

  sums = tallies.filter(it => it.totals.size == stages).map(it => it.totals.sum())
  best = sums.min()
  placed = tallies.map(it => {
    sum = it.totals.sum()
    placing = if it.totals.size == stages and best is some(lowest) {
      some(Placing { place: place_of(sum, sums), sum, gap: sum - lowest })
    } else {
      none
    }

    Tally { ..it, placing }
  })

  prove every it in placed {
    if it.placing is some(own) { sums.has(own.sum) and own.place == place_of(own.sum, sums) }
  }

  prove is_ranked(placed, stages)
  placed.sorted_by(it => it.placing?.place else sums.size + 1)
}

// ## What's claimed

// These are the totals of an admitted pair's saved runs, for each stage up to `last` that it drove.
spec fn has_own_totals(
  db: State,
  rally_id: Str,
  last: StageNumber,
  pair_id: Str,
  totals: [Int],
) -> Bool {
  db.pairs.row((rally_id, pair_id)) is some(pair)
    and pair.turn != :forming
    and totals.size == min(stages_driven(pair), last)
    and every stage: StageNumber {
      if stage <= totals.size {
        saved_total(db, (rally_id, stage, pair_id)) == totals[stage - 1]
      }
    }
}

spec fn is_ranked(shown: [Tally], stages: Int) -> Bool {
  // A pair is placed just when no stage is missing, and its time is then the sum of them all.
  adds_up = every it in shown {
    if it.placing is some(own) {
      it.totals.size == stages and own.sum == it.totals.sum()
    } else {
      it.totals.size != stages
    }
  }

  lower_is_ahead = every a in shown {
    every b in shown {
      if a.placing is some(first) and b.placing is some(second) {
        (first.place < second.place) == (first.sum < second.sum)
      }
    }
  }

  adds_up and lower_is_ahead
}
