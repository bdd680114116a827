// Ranking the pairs that have driven a stage.
import server/backend { User }
import ../share/terms { StageNumber }
import ./access { Score }
import ./pairs { Crew, crew_on }
import ./sight { has_earned_replays, is_over, saved_total }
import ./state { State }

pub data Standing { place: Int, crew: Crew, score: Score, is_own: Bool }

// Gives the fastest first, or none while the times are kept from this user.
export query list(user: User, db: State, rally_id: Text, stage: StageNumber) -> List<Standing>? {
  // The pairs are listed by their totals, and a pair is placed ahead just when its total is lower.
  claim if succeeds and result is some(shown) {
    every i in 1..shown.size { shown[i - 1].score.total <= shown[i].score.total }
  }

  claim if succeeds and result is some(shown) {
    every a in shown {
      every b in shown { (a.place < b.place) == (a.score.total < b.score.total) }
    }
  }

  claim if succeeds and result is not none and not is_over(db, rally_id) {
    has_earned_replays(db, user.id, rally_id, stage)
  }

  // Each has the total of its own run, on this stage of this rally.
  claim if succeeds and result is some(shown) {
    every it in shown {
      saved_total(db, (rally_id, stage, it.crew.id)) == it.score.total
    }
  }

  _ = access.stage_of(db, user, rally_id, stage)
  if not access.may_see_times(db, user, rally_id, stage) { return none }
  driven = access.pairs(db, user, rally_id).filter(((_, pair)) => pair.has_driven(stage))
  scores = driven.map(
    ((key, pair)) => (
      key,
      pair,
      access.score(db, user, (rally_id, stage, key.1))
        else panic("a pair that has driven has a run"),
    )
  )
  totals = scores.map(((_, _, score)) => score.total)
  own_key = access.entry(db, user, rally_id)?.key
  standings = scores.map(((key, pair, score)) => Standing {
    place: place_of(score.total, totals),
    crew: crew_on(db, key.1, pair, stage),
    score,
    is_own: own_key == key,
  })

  prove every it in standings {
    totals.has(it.score.total) and it.place == place_of(it.score.total, totals)
  }

  prove every a in standings {
    every b in standings { (a.place < b.place) == (a.score.total < b.score.total) }
  }

  standings.sorted_by(standing => standing.place)
}

// The standings that a rally's own screen shows, which is none unless it has just one stage. That
// screen asks before it knows how many there are, so that they don't come a round trip after it.
export query of_only_stage(user: User, db: State, rally_id: Text) -> List<Standing>? {
  if access.rally(db, user, rally_id).stages.size > 1 { return none }
  list(user, db, rally_id, 1)
}

// Equal totals share a place, and the next one skips past them.
pub fn place_of(total: Int, totals: [Int]) -> Int { 1 + totals.count(other => other < total) }

// Nobody is ranked behind a pair that was slower, or apart from one that was as fast.
pub proof fn faster_is_ahead(totals: [Int], a: Int, b: Int) {
  require totals.has(a) and totals.has(b)
  claim (place_of(a, totals) < place_of(b, totals)) == (a < b)
}
