// One rally, as far as this person may see it.
import ../../src/pairs
import ../../src/rallies { Summary }
import ../../src/roads
import ./layout { Shell }
import ./next_step { NextStep }
import ./opening { Opening }
import ./pair_list { PairList }
import ./rally_header { RallyHeader }
import ./road_map { RoadMap }

view RallyScreen(id: Text) at "/rallies/{id}" in Shell {
  live rally = await Server.rallies.one(id)
  live crews = await Server.pairs.list(id)

  // A pair that was never admitted took no part in a rally that's over.
  live still_out = @crews.filter(crew => {
    crew.stage != :finished and (@rally.status == :open or crew.stage != :forming)
  })

  <RallyHeader rally={@rally}/>
  if @rally.status != :building { <NextStep rally={@rally}/> }
  if @rally.status == :open and @crews.is_empty() { <p class="empty">"Nobody has entered yet."</p> }
  if not @still_out.is_empty() {
    <section>
      <h2>
        if @rally.status == :open { "Still to drive" } else { "Also entered" }
      </h2>
      <PairList rally={@rally} crews={@still_out}/>
    </section>
  }
  if @rally.may_see_road { <TheRoad rally={@rally}/> }
}

view TheRoad(rally: Summary) {
  live loaded = Server.roads.design(rally.id)

  design = @loaded else return

  if rally.status == :building {
    <Opening id={rally.id} design={design}/>
  } else {
    <section>
      <h2>"The road"</h2>
      <RoadMap pieces={design.road.pieces} surface={design.terms.surface}/>
    </section>
  }
}
