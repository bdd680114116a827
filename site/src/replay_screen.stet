// A pair's run: where they slid, and where they lost time.
import ../../share/terms { StageNumber }
import ../../src/rallies { StageSummary, Summary }
import ../../src/runs { Replay }
import ../../src/standings { Standing }
import ./debrief { Debrief }
import ./layout { Shell }
import ./playback { Playback }
import ./rally_header { RallyHeader }
import ./speed_chart { SafeSpeeds, Slides, SpeedChart, Trace }
import ./splits_table { SplitsTable, lines_of }
import ./stages { are_several, stage_of }
import ./wording { clock, crew_name, signed }

view ReplayScreen(
  id: Text,
  number: StageNumber,
  pair_id: Text,
) at "/rallies/{id}/stages/{number}/replays/{pair_id}" in Shell {
  live rally = await Server.rallies.one(id)
  live replay = await Server.runs.replay(id, number, pair_id)
  live ranked = await Server.standings.list(id, number)

  <RunReport rally={@rally} stage={stage_of(@rally, number)} replay={@replay} ranked={@ranked}/>
}

// The same screen for stage 1, at an address that names no stage. `stage_path` says why.
view FirstReplayScreen(id: Text, pair_id: Text) at "/rallies/{id}/replays/{pair_id}" in Shell {
  live rally = await Server.rallies.one(id)
  live replay = await Server.runs.replay(id, 1, pair_id)
  live ranked = await Server.standings.list(id, 1)

  <RunReport rally={@rally} stage={stage_of(@rally, 1)} replay={@replay} ranked={@ranked}/>
}

view RunReport(rally: Summary, stage: StageSummary, replay: Replay, ranked: List<Standing>?) {
  live lines = lines_of(stage.surface, replay.road, replay.run, replay.perfect)

  <RallyHeader rally={rally} part={crew_name(replay.crew)} stage={stage}/>
  if are_several(rally.stages)
      and replay.crew.navigator is some(navigator)
      and replay.crew.driver is some(driver) {
    <p class="muted seats">"{navigator.name} navigated, and {driver.name} drove."</p>
  }
  <dl class="stats">
    <div><dt>"Total"</dt><dd>{clock(replay.run.total)}</dd></div>
    if ranked is some(all)
        and all.first_where(it => it.crew.id == replay.crew.id) is some(standing) {
      <div>
        <dt>
          if rally.status == :over { "Place" } else { "Place so far" }
        </dt>
        <dd>"{standing.place} of {all.size}"</dd>
      </div>
    }
    <div><dt>"Slides"</dt><dd>"{replay.run.slides()}"</dd></div>
    <div>
      <dt>"Off the perfect {clock(replay.perfect.total)}"</dt>
      <dd>"{signed(replay.run.total - replay.perfect.total)} s"</dd>
    </div>
  </dl>
  <Playback replay={replay} surface={stage.surface}/>
  <RunChart length={stage.length} replay={replay}/>
  <section>
    <h2>"Where the time went"</h2>
    <Debrief lines={@lines} notes={replay.notes}/>
  </section>
  <section>
    <h2>"Section by section"</h2>
    <p class="muted">
      "Time is lost against the perfect run, which is the fastest one with no slide."
    </p>
    <SplitsTable lines={@lines} total={replay.run.total}/>
  </section>
}

view RunChart(length: Int, replay: Replay) {
  <figure class="run-chart">
    <SpeedChart
      length={length}
      label="The car's speed, against the safe speeds"
      notes={replay.notes}
    >
      view layers(scale) {
        <SafeSpeeds scale={scale} pieces={replay.road.pieces}/>
        <Slides scale={scale} splits={replay.run.splits}/>
        <Trace scale={scale} readings={replay.perfect.readings} is_ghost={true}/>
        <Trace scale={scale} readings={replay.run.readings}/>
      }
    </SpeedChart>
    <figcaption class="legend">
      <span class="key-run">"This run, km/h"</span>
      <span class="key-ghost">"The perfect run"</span>
      <span class="key-safe">"Safe speed"</span>
      <span class="key-slide">"Slide"</span>
    </figcaption>
  </figure>
}
