// One rally, as far as this person may see it.
import ../../src/rallies
import ../../src/roads
import ./layout { Shell }
import ./rally_header { RallyHeader }
import ./road_map { RoadMap }

view RallyScreen(id: Text) at "/rallies/{id}" in Shell {
  live rally = await Server.rallies.one(id)

  <RallyHeader rally={@rally}/>
  if @rally.may_see_road { <TheRoad id={id}/> }
}

view TheRoad(id: Text) {
  live loaded = Server.roads.design(id)

  if @loaded is some(design) {
    <RoadMap pieces={design.road.pieces} surface={design.terms.surface}/>
  }
}
