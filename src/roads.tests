import server/scenarios { TestClient }
import ../share/road { short_road }
import ./account { joined }
import ./main { play }
import ./rallies

with scenarios

pub fn usual_terms() -> Terms {
  Terms { title: "Col de Turini", surface: :tarmac, word_limit: 8 }
}

// Returns the id of a new rally that has this road, and hasn't opened.
pub fn built_rally(organizer: TestClient, built: Road = short_road()) -> Text {
  id = organizer.send(Server.rallies.create(usual_terms()))
  _ = organizer.send(Server.roads.save(id, change_of_road(Road {}, built)))
  id
}

pub fn opened_rally(organizer: TestClient, built: Road = short_road()) -> Text {
  id = built_rally(organizer, built)
  organizer.send(Server.roads.open(id, seen_design(built)))
  id
}

pub fn change_of_road(from: Road, to: Road) -> Edit<Design> {
  Edit.of(Design { terms: usual_terms(), road: from }, Design { terms: usual_terms(), road: to })
}

pub fn seen_design(seen: Road) -> Seen<Design> {
  Seen.of(Design { terms: usual_terms(), road: seen })
}

test "a rally doesn't open without a road, or with one that its organizer hasn't seen" {
  play(() => {
    org = joined("org")
    expect org.send(Server.roads.open(built_rally(org, Road {}), seen_design(Road {}))) fails e
      and e.message == "Add a piece of road before you open the rally."
    expect org.send(Server.roads.open(built_rally(org), seen_design(Road {}))) fails e
      and e.code == "changed_elsewhere"
  })
}

test "an open rally can't be changed or deleted" {
  play(() => {
    org = joined("org")
    id = opened_rally(org)
    expect org.send(Server.roads.save(id, change_of_road(short_road(), Road {}))) fails e
      and e.message.contains("has already opened")
    expect org.send(Server.roads.delete(id, seen_design(short_road()))) fails e
      and e.message.contains("has already opened")
  })
}

test "nobody else can see, change, open or delete a rally that's being built" {
  play(() => {
    (id, bo, seen) = (built_rally(joined("org")), joined("bo"), seen_design(short_road()))
    expect bo.send(Server.roads.design(id)) fails e and e.kind is :not_found
    expect bo.send(Server.roads.save(id, change_of_road(short_road(), Road {}))) fails e
      and e.kind is :not_found
    expect bo.send(Server.roads.open(id, seen)) fails e and e.kind is :not_found
    expect bo.send(Server.roads.delete(id, seen)) fails e and e.kind is :not_found
  })
}
