// How far a pair has got through a rally's stages.
import ./terms { StageNumber }

// A pair has a run on each stage before the one that it's on, and on that one once it has finished.
pub fn run_count(stage: StageNumber, has_finished: Bool) -> Size {
  if has_finished { stage } else { stage - 1 }
}
