// Committing a run, and what its driver is warned of first.
import router
import widgets/dialog
import ../../share/car { Speed }
import ../../share/terms { StageNumber }
import ../../src/rallies { Summary }
import ../../src/runs
import ../../src/swaps { Lineup }
import ./stages { has_next_stage, stage_path }
import ./wording { clock }

// Asks the driver, and takes them to their replay. Returns whether they went through with it.
pub fn commit_run(rally: Summary, stage: StageNumber, plan: List<Speed>, time: Int) -> Bool {
  if not await confirm_run(rally, stage, time) { return false }
  pair_id = await Server.runs.commit(rally.id, stage, plan)
  router.push("{stage_path(rally, stage)}/replays/{pair_id}")
  true
}

fn confirm_run(rally: Summary, stage: StageNumber, time: Int) -> Bool {
  var detail = "You only get one. If the car doesn't slide, it will take {clock(time)}."

  // The screen may be behind, and the run can't be taken back, so this asks the server.
  if has_next_stage(rally, stage) {
    lineup = await Server.swaps.lineup(rally.id)
    if offer_warning(lineup, stage) is some(warning) { detail.add(" {warning}") }
  }

  await dialog.confirm("Commit this run?", detail: detail, accept: "Drive it")
}

// A run takes the pair to the next stage, where it's too late to swap.
fn offer_warning(lineup: Lineup, driven: StageNumber) -> Text? {
  next = try lineup.stages.first_where(it => it.stage == driven + 1 and it.offer is not none)
  "Committing this run ends the offer to swap seats for stage {next.stage}."
}

pub view OfferAtStake(rally_id: Text, stage: StageNumber) {
  live loaded = Server.swaps.lineup(rally_id)

  if @loaded is some(lineup) and offer_warning(lineup, stage) is some(warning) {
    <div class="alert warning" role="status">
      <p>"{warning} " <a href="/rallies/{rally_id}">"See the offer"</a></p>
    </div>
  }
}
