// The table of who sees what, worked out by hand for every seat at every turn. The claims say
// who is refused, so this is what shows that the others aren't.
import server/backend
import ../share/terms { StageNumber }
import ./pace_notes
import ./rallies
import ./roads
import ./runs
import ./samples { sample_state, staged_sample, swapped_sample }
import ./standings

// Asks each query, and lists what it gave. The notes are those of the user's own pair.
fn shown_to(db: State, rally_id: Str, stage: StageNumber, user_id: Str) -> Text {
  (user, pieces) = (backend.fake_user(user_id), if stage == 1 { 3 } else { 1 })
  road = (roads.one(user, db, rally_id, stage).pieces.size == pieces) catch _ { false }
  notes = (pace_notes.own(user, db, rally_id, stage).size == 1) catch _ { false }
  replays = (runs.replay(user, db, rally_id, stage, "finished").notes.size == 1) catch _ { false }
  times = (standings.list(user, db, rally_id, stage) is not none) catch _ { false }
  only_times = (standings.of_only_stage(user, db, rally_id) is not none) catch _ { false }
  expect only_times == (times and db.rallies.get(rally_id)?.stages.size == 1)

  // The page offers its screens by these.
  for summary in rallies.listed(user, db, _ => false).filter(it => it.id == rally_id) {
    offered = summary.stages[stage - 1]
    expect offered.may_see_road == road and offered.may_see_times == times
    expect offered.may_see_replays == replays or summary.status == :building
  }

  shown = [("road", road), ("notes", notes), ("replays", replays), ("times", times)]
  shown.filter(it => it.1).map(it => it.0).join(" ")
}

fn shown_on_one_stage(rally_id: Str, user_id: Str) -> Text {
  shown_to(sample_state(), rally_id, 1, user_id)
}

test shown_on_one_stage {
  "building", "org"      => "road times"
  "building", "stranger" => ""
  "open", "org"          => "road replays times"
  "open", "stranger"     => ""
  "open", "forming-nav"  => ""
  "open", "forming-dri"  => ""
  "open", "writing-nav"  => "road notes"
  "open", "writing-dri"  => ""
  "open", "driving-nav"  => "road notes"
  "open", "driving-dri"  => "notes"
  "open", "finished-nav" => "road notes replays times"
  "open", "finished-dri" => "road notes replays times"
  "over", "org"          => "road replays times"
  "over", "stranger"     => "times"
  "over", "forming-nav"  => "times"
  "over", "forming-dri"  => "times"
  "over", "writing-nav"  => "road notes replays times"
  "over", "writing-dri"  => "times"
  "over", "driving-nav"  => "road notes replays times"
  "over", "driving-dri"  => "notes times"
  "over", "finished-nav" => "road notes replays times"
  "over", "finished-dri" => "road notes replays times"
}

fn shown_on_three_stages(rally_id: Str, user_id: Str) -> List<Text> {
  List.filled_by(3, i => shown_to(staged_sample(), rally_id, i + 1, user_id))
}

const all = "road notes replays times"

// The pairs that are writing and driving are on stage 2.
test shown_on_three_stages {
  "open", "org"          => ["road replays times", "road replays times", "road replays times"]
  "open", "stranger"     => ["", "", ""]
  "open", "forming-nav"  => ["", "", ""]
  "open", "forming-dri"  => ["", "", ""]
  "open", "writing-nav"  => [all, "road notes", ""]
  "open", "writing-dri"  => [all, "", ""]
  "open", "driving-nav"  => [all, "road notes", ""]
  "open", "driving-dri"  => [all, "notes", ""]
  "open", "finished-nav" => [all, all, all]
  "open", "finished-dri" => [all, all, all]
  "over", "org"          => ["road replays times", "road replays times", "road replays times"]
  "over", "stranger"     => ["times", "times", "times"]
  "over", "forming-nav"  => ["times", "times", "times"]
  "over", "forming-dri"  => ["times", "times", "times"]
  "over", "writing-nav"  => [all, all, "times"]
  "over", "writing-dri"  => [all, "times", "times"]
  "over", "driving-nav"  => [all, all, "times"]
  "over", "driving-dri"  => [all, "notes times", "times"]
  "over", "finished-nav" => [all, all, all]
  "over", "finished-dri" => [all, all, all]
}

fn shown_with_swap(rally_id: Str, user_id: Str) -> List<Text> {
  List.filled_by(3, i => shown_to(swapped_sample(), rally_id, i + 1, user_id))
}

// The same pairs, with their seats swapped for stage 2.
test shown_with_swap {
  "open", "writing-nav"  => [all, "", ""]
  "open", "writing-dri"  => [all, "road notes", ""]
  "open", "driving-nav"  => [all, "notes", ""]
  "open", "driving-dri"  => [all, "road notes", ""]
  "open", "finished-nav" => [all, all, all]
  "open", "finished-dri" => [all, all, all]
  "over", "writing-nav"  => [all, "times", "times"]
  "over", "writing-dri"  => [all, all, "times"]
  "over", "driving-nav"  => [all, "notes times", "times"]
  "over", "driving-dri"  => [all, all, "times"]
  "over", "finished-nav" => [all, all, all]
  "over", "finished-dri" => [all, all, all]
}
