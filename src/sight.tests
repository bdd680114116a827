// The table of who sees what, worked out by hand for every seat at every turn. The claims say
// who is refused, so this is what shows that the others aren't.
import server/backend
import ./pace_notes
import ./rallies
import ./roads
import ./runs
import ./standings
import ./state { sample_state }

// Asks each query, and lists what it gave. The notes are those of the user's own pair.
fn seen_by(rally_id: Str, user_id: Str) -> Text {
  (db, user) = (sample_state(), backend.fake_user(user_id))
  road = (roads.one(user, db, rally_id, 1).pieces.size == 3) catch _ { false }
  notes = (pace_notes.own(user, db, rally_id, 1).size == 1) catch _ { false }
  replays = (runs.replay(user, db, rally_id, 1, "finished").notes.size == 1) catch _ { false }
  times = (standings.list(user, db, rally_id, 1) is not none) catch _ { false }

  // The page offers its screens by these.
  for summary in rallies.listed(user, db, _ => false).filter(it => it.id == rally_id) {
    expect summary.may_see_road == road
    expect summary.may_see_replays == replays or summary.status == :building
  }

  shown = [("road", road), ("notes", notes), ("replays", replays), ("times", times)]
  shown.filter(it => it.1).map(it => it.0).join(" ")
}

test seen_by {
  "building", "org"      => "road times"
  "building", "stranger" => ""
  "open", "org"          => "road replays times"
  "open", "stranger"     => ""
  "open", "forming-nav"  => ""
  "open", "forming-dri"  => ""
  "open", "writing-nav"  => "road notes"
  "open", "writing-dri"  => ""
  "open", "driving-nav"  => "road notes"
  "open", "driving-dri"  => "notes"
  "open", "finished-nav" => "road notes replays times"
  "open", "finished-dri" => "road notes replays times"
  "over", "org"          => "road replays times"
  "over", "stranger"     => "times"
  "over", "forming-nav"  => "times"
  "over", "forming-dri"  => "times"
  "over", "writing-nav"  => "road notes replays times"
  "over", "writing-dri"  => "times"
  "over", "driving-nav"  => "road notes replays times"
  "over", "driving-dri"  => "notes times"
  "over", "finished-nav" => "road notes replays times"
  "over", "finished-dri" => "road notes replays times"
}
