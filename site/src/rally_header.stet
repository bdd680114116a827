// What's at the top of each of a rally's screens.
import icons { Icon }
import ../../src/rallies { Summary }
import ./wording { kilometers }

// `part` names a screen under the rally's own, and `children` are its buttons.
pub view RallyHeader(rally: Summary, part: Str? = none, children: view()) {
  <header class="rally-header">
    <div class="stack">
      if part is some(name) {
        <title>"{name} · {rally.terms.title}"</title>
        <a class="back" href="/rallies/{rally.id}">
          <Icon name={icons.arrow_left}/>
          {rally.terms.title}
        </a>
        <h1>{name}</h1>
      } else {
        <title>{rally.terms.title}</title>
        <a class="back" href="/"><Icon name={icons.arrow_left}/>"All rallies"</a>
        <h1>{rally.terms.title}</h1>
      }
      <Facts rally={rally}/>
    </div>
    children()
  </header>
}

pub view Facts(rally: Summary) {
  <ul class="facts">
    <li><Icon name={icons.ruler}/>{kilometers(rally.length)}</li>
    <li><Icon name={icons.mountain}/>{rally.terms.surface.label}</li>
    <li><Icon name={icons.pencil_line}/>"{rally.terms.word_limit} words"</li>
    <li><Icon name={icons.flag}/>"By {rally.organizer}"</li>
  </ul>
}
