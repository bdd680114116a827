// The first screen, which lists the rallies.
import icons { Icon }
import router
import widgets/dialog
import ../../share/terms { Surface }
import ../../src/rallies { Summary }
import ./layout { Field, Shell }
import ./rally_header { Facts }

view HomeScreen() at "/" in Shell {
  live all = await Server.rallies.list()
  var is_organizing = false

  <header>
    <h1>"Rallies"</h1>
    <button class="primary" on.click={@is_organizing = true}>
      <Icon name={icons.plus}/>
      "Organize a rally"
    </button>
  </header>
  <ul class="rally-cards">
    for rally in @all { <RallyCard rally={rally}/> }
  </ul>
  if @is_organizing { <NewRallyDialog on.close={@is_organizing = false}/> }
}

view RallyCard(rally: Summary) {
  <li class="card rally-card">
    <h3><a href="/rallies/{rally.id}">{rally.terms.title}</a></h3>
    <Facts rally={rally}/>
  </li>
}

view NewRallyDialog(on.close) {
  <dialog.Dialog aria-label="Organize a rally" on.close={on.close()}>
    <h2>"Organize a rally"</h2>
    <form
      on.submit={
        id = await Server.rallies.create(form)
        router.push("/rallies/{id}/build")
      }
    >
      <Field label="Name" name="title" placeholder="Col de Turini" required autofocus/>
      <label>
        "Surface"
        <select name="surface" value="gravel">
          for surface in Surface.all { <option value={surface.name}>{surface.label}</option> }
        </select>
      </label>
      <Field label="Words for each navigator" name="word_limit" type="number" value="30" required/>
      <p class="muted">"Nobody else sees the rally until you open it."</p>
      <footer>
        <button type="button" on.click={on.close()}>"Cancel"</button>
        <button class="primary">"Build the road"</button>
      </footer>
    </form>
  </dialog.Dialog>
}
