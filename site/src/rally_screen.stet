// One rally, as far as this person may see it.
import ../../src/rallies
import ../../src/roads
import ./layout { Shell }
import ./opening { Opening }
import ./rally_header { RallyHeader }
import ./road_map { RoadMap }

view RallyScreen(id: Text) at "/rallies/{id}" in Shell {
  live rally = await Server.rallies.one(id)

  <RallyHeader rally={@rally}/>
  if @rally.may_see_road { <TheRoad rally={@rally}/> }
}

view TheRoad(rally: rallies.Summary) {
  live loaded = Server.roads.design(rally.id)

  if @loaded is some(design) {
    if rally.status == :building {
      <Opening id={rally.id} design={design}/>
    } else {
      <RoadMap pieces={design.road.pieces} surface={design.terms.surface}/>
    }
  }
}
