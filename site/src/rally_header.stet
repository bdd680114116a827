// What's at the top of each of a rally's screens.
import icons { Icon }
import ../../src/rallies { StageSummary, Summary }
import ./stages { are_several, total_length }
import ./wording { kilometers }

// `part` names a screen under the rally's own, and `stage` is the one that it's about.
// `children` are its buttons.
pub view RallyHeader(
  rally: Summary,
  part: Str? = none,
  stage: StageSummary? = none,
  children: view(),
) {
  <header class="rally-header">
    <div class="stack">
      if part is some(name) {
        <title>"{name} · {rally.title}"</title>
        <a class="back" href="/rallies/{rally.id}">
          <Icon name={icons.arrow_left}/>
          {rally.title}
        </a>
        <h1>{name}</h1>
      } else {
        <title>{rally.title}</title>
        <a class="back" href="/"><Icon name={icons.arrow_left}/>"All rallies"</a>
        <h1>{rally.title}</h1>
      }
      <Facts rally={rally} stage={stage}/>
    </div>
    children()
  </header>
}

pub view Facts(rally: Summary, stage: StageSummary? = none) {
  <ul class="facts">
    if not are_several(rally.stages) {
      <StageFacts stage={rally.stages[0]}/>
    } else if stage is some(shown) {
      <li><Icon name={icons.route}/>"Stage {shown.number} of {rally.stages.size}"</li>
      <StageFacts stage={shown}/>
    } else {
      <li><Icon name={icons.route}/>"{rally.stages.size} stages"</li>
      <li><Icon name={icons.ruler}/>{kilometers(total_length(rally))}</li>
    }
    <li><Icon name={icons.flag}/>"By {rally.organizer}"</li>
  </ul>
}

pub view StageFacts(stage: StageSummary) {
  <li><Icon name={icons.ruler}/>{kilometers(stage.length)}</li>
  <li><Icon name={icons.mountain}/>{stage.surface.label}</li>
  <li><Icon name={icons.pencil_line}/>"{stage.word_limit} words"</li>
}
