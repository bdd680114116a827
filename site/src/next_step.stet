// The card that says where a person stands in a rally, and has what they can do next.
import calls
import widgets/dialog
import ../../src/pairs
import ../../src/rallies { Summary }
import ../../src/steps { Step }
import ./stages { are_several, stage_in_play, stage_path }
import ./step_words { address_warning, advice, headline }

// `caption` goes above the headline, and `children` are the buttons.
pub view StepCard(step: Step, caption: Text? = none, children: view()) {
  <div class="card next-step">
    <div>
      if caption is some(words) { <small class="caption">{words}</small> }
      <h2>{headline(step)}</h2>
      <p>{advice(step)}</p>
      if step == :enter { <p>{address_warning}</p> }
    </div>
    <div class="row">children()</div>
  </div>
}

pub view NextStep(rally: Summary) {
  live path = stage_path(rally, rally.own_stage else 1)
  live in_play = stage_in_play(rally)

  <StepCard
    step={rally.step}
    caption={@in_play.map(number => "Stage {number} of {rally.stages.size}")}
  >
    if @in_play is some(number) and number > 1 and rally.pair_id is some(pair_id) {
      <a class="button" href="{stage_path(rally, number - 1)}/replays/{pair_id}">
        "Watch your stage {number - 1} replay"
      </a>
    }
    match rally.step {
      :enter => {
        <button on.click={await Server.pairs.start(rally.id, :navigator)}>
          "Start as navigator"
        </button>
        <button on.click={await Server.pairs.start(rally.id, :driver)}>"Start as driver"</button>
      }
      :find_partner | :await_admission => {
        <button on.click={await Server.pairs.leave(rally.id)}>"Leave my seat"</button>
      }
      :write => <a class="button primary" href="{@path}/notes">"Write the notes"</a>
      :drive => <a class="button primary" href="{@path}/drive">"Read the notes and drive"</a>
      :await_run => <a class="button" href="{@path}/notes">"Read your notes"</a>
      :review => if rally.pair_id is some(pair_id) {
        <a class="button primary" href="{@path}/replays/{pair_id}">
          if are_several(rally.stages) {
            "Watch your stage {rally.stages.size} replay"
          } else {
            "Watch your replay"
          }
        </a>
      }
      else => {}
    }
  </StepCard>
}

pub view CloseButton(rally: Summary) {
  live decision = calls.deciding_on(rally.progress)

  fn close() {
    left = rally.progress.admitted - rally.progress.finished
    extent = if are_several(rally.stages) { "every stage" } else { "yet" }
    detail = if left == 0 {
      "Nobody else will be able to enter, and it can't be opened again."
    } else {
      "{left.with_noun("pair hasn't", "pairs haven't")} driven {extent}, and won't be able to."
    }

    if await dialog.confirm(
      "Close this rally?",
      detail: detail,
      accept: "Close it",
      is_destructive: true,
    ) {
      await Server.rallies.close(rally.id, @decision.seen)
    }
  }

  <button on.click={await close()}>"Close the rally"</button>
}
