// What the screens need to know of a rally's stages. A rally with only one doesn't speak of them.
import ../../share/progress { run_count }
import ../../share/terms { StageNumber }
import ../../src/pairs { Crew }
import ../../src/rallies { StageSummary, Summary }
import ../../src/steps { Step }

// The stages can be a rally's, a design's or a draft's.
pub fn are_several<T>(stages: [T]) -> Bool { stages.size > 1 }

pub fn stage_of(rally: Summary, number: StageNumber) -> StageSummary { rally.stages[number - 1] }

pub fn has_next_stage(rally: Summary, number: StageNumber) -> Bool { number < rally.stages.size }

pub fn total_length(rally: Summary) -> Int { rally.stages.sum(stage => stage.length) }

// The address of a stage's own screen, which its notes, its run and its replays are under. It names
// no stage in a rally of one, and nor do links from before there were stages.
//
// So each of those three screens has a twin for stage 1. A twin has to repeat the queries, since a
// view has only one address, and can neither draw another screen nor have a helper await for it.
pub fn stage_path(rally: Summary, number: StageNumber) -> Href {
  if are_several(rally.stages) {
    "/rallies/{rally.id}/stages/{number}"
  } else {
    "/rallies/{rally.id}"
  }
}

// Where a player stands on one stage, which their pair may have left behind.
pub fn step_on(rally: Summary, number: StageNumber) -> Step {
  if rally.own_stage is some(own) and number < own { :review } else { rally.step }
}

// The stage that the user's pair is on, unless it has finished or the rally has only one.
pub fn stage_in_play(rally: Summary) -> StageNumber? {
  if are_several(rally.stages) and rally.step != :review { rally.own_stage } else { none }
}

pub fn anyone_has_driven(crews: [Crew], number: StageNumber) -> Bool {
  crews.any(crew => number <= run_count(crew.stage, crew.turn == :finished))
}
