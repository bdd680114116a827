// The first screen, which lists the rallies.
import icons { Icon }
import router
import widgets/dialog
import ../../share/terms { Surface }
import ../../src/rallies { Summary }
import ./how_to_play { HowToPlay }
import ./layout { Field, Shell }
import ./past_rallies { PastRallies }
import ./rally_header { Facts }
import ./stages { are_several, stage_in_play }
import ./step_words { headline, is_your_move }

view HomeScreen() at "/" in Shell {
  live all = await Server.rallies.list()
  live waiting_for_you = @all.filter(rally => is_your_move(rally.step))
  live under_way = @all.filter(rally => rally.status == :open and not is_your_move(rally.step))
  live past = @all.filter(rally => rally.status == :over)
  var is_organizing = false

  <header>
    <h1>"Rallies"</h1>
    <button class="primary" on.click={@is_organizing = true}>
      <Icon name={icons.plus}/>
      "Organize a rally"
    </button>
  </header>
  if @waiting_for_you.is_empty() and @under_way.is_empty() {
    <p class="empty">"No rally is open. Why not build a road for your friends?"</p>
  }
  <RallyCards heading="Your move" rallies={@waiting_for_you}/>
  <RallyCards heading="Under way" rallies={@under_way}/>
  if not @past.is_empty() {
    <section><h2>"Past rallies"</h2><PastRallies rallies={@past}/></section>
  }
  <section><h2>"How to play"</h2><HowToPlay/></section>
  if @is_organizing { <NewRallyDialog on.close={@is_organizing = false}/> }
}

view RallyCards(heading: Str, rallies: [Summary]) {
  if not rallies.is_empty() {
    <section aria-label={heading}>
      <h2>{heading}</h2>
      <ul class="rally-cards">
        for rally in rallies { <RallyCard rally={rally}/> }
      </ul>
    </section>
  }
}

view RallyCard(rally: Summary) {
  <li class="card rally-card on-{rally.stages[0].surface.name}">
    <h3><a href="/rallies/{rally.id}">{rally.title}</a></h3>
    <Facts rally={rally}/>
    <div class="row">
      <span
        class="badge"
        class.primary={is_your_move(rally.step)}
        class.success={rally.step == :enter}
      >
        if stage_in_play(rally) is some(number) { "Stage {number} · " }
        {headline(rally.step)}
      </span>
      if rally.progress.admitted > 0 {
        <small class="muted end">
          "{rally.progress.finished} of {rally.progress.admitted} "
          if are_several(rally.stages) { "finished" } else { "driven" }
        </small>
      }
    </div>
  </li>
}

view NewRallyDialog(on.close) {
  <dialog.Dialog aria-label="Organize a rally" on.close={on.close()}>
    <h2>"Organize a rally"</h2>
    <form
      on.submit={
        id = await Server.rallies.create(form)
        router.push("/rallies/{id}/build")
      }
    >
      <Field label="Name" name="title" placeholder="Col de Turini" required autofocus/>
      <label>
        "Surface"
        <select name="surface" value="gravel">
          for surface in Surface.all { <option value={surface.name}>{surface.label}</option> }
        </select>
      </label>
      <Field label="Words for each navigator" name="word_limit" type="number" value="30" required/>
      <p class="muted">"Nobody else sees the rally until you open it."</p>
      <footer>
        <button type="button" on.click={on.close()}>"Cancel"</button>
        <button class="primary">"Build the road"</button>
      </footer>
    </form>
  </dialog.Dialog>
}
