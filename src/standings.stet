// Ranking the pairs that have driven.
import server/backend { User }
import ./access { Score }
import ./pairs { Crew, crew }
import ./state { State }

pub data Standing { place: Int, crew: Crew, score: Score, is_own: Bool }

// Gives the fastest first, or none while the times are kept from this user.
export query list(user: User, db: State, rally_id: Text) -> List<Standing>? {
  // The pairs are listed by their totals, and a pair is placed ahead just when its total is lower.
  claim if succeeds and result is some(shown) {
    every i in 1..shown.size { shown[i - 1].score.total <= shown[i].score.total }
  }

  claim if succeeds and result is some(shown) {
    every a in shown {
      every b in shown { (a.place < b.place) == (a.score.total < b.score.total) }
    }
  }

  scores = try access.scores(db, user, rally_id)
  totals = scores.map(((_, score)) => score.total)
  own_key = access.entry(db, user, rally_id)?.key
  standings = scores.map(((key, score)) => Standing {
    place: place_of(score.total, totals),
    crew: crew(db, key.1, access.pair(db, user, rally_id, key.1)),
    score,
    is_own: own_key == key,
  })

  standings.sorted_by(standing => standing.place)
}

// Equal totals share a place, and the next one skips past them.
fn place_of(total: Int, totals: [Int]) -> Int { 1 + totals.count(other => other < total) }

// Nobody is ranked behind a pair that was slower, or apart from one that was as fast.
pub proof fn faster_is_ahead(totals: [Int], a: Int, b: Int) {
  require totals.has(a) and totals.has(b)
  claim (place_of(a, totals) < place_of(b, totals)) == (a < b)
}
