// The calls that build, open and delete a rally. building.tests has their screens.
import server/scenarios
import ./account { joined }
import ./helpers {
  built_rally, change_of_stages, one_stage, open_rally, opened_rally, save_stages, seen_design,
  three_stages, usual_terms,
}
import ./main { play }
import ./rallies

with scenarios

test "a new rally has one stage on its terms, and its stages are then saved just as they're sent" {
  play(() => {
    org = joined("org")
    id = org.send(Server.rallies.create(usual_terms()))
    expect org.send(Server.roads.design(id))
      == Design { title: "Col de Turini", stages: one_stage(Road {}) }
    for stages in [one_stage(), three_stages()] {
      save_stages(id, org, stages)
      expect org.send(Server.roads.design(id)) == Design { title: "Col de Turini", stages }
    }
  })
}

// Such a Design can't be made, so this writes the request by hand.
test "a design has from one to six stages" {
  play(() => {
    (org, count) = (joined("org"), each(0, 1, 6, 7))
    id = built_rally(org, one_stage(Road {}))
    stage = `{"id":0,"surface":"tarmac","word_limit":8,"road":{"pieces":[]}}`
    designs = [1, count].map(
      n => `{"title":"Col de Turini","stages":[` + List.filled(n, stage).join(",") + "]}"
    )
    reply = org.post(
      "/_calls/roads/save",
      "\{\"id\":\"{id}\",\"change\":\{\"was\":{designs[0]},\"now\":{designs[1]}}}",
    )
    match count {
      0 => expect reply.contains("A rally needs at least one stage.")
      7 => expect reply.contains("A rally can have at most 6 stages.")
      else => expect org.send(Server.roads.design(id)).stages.size == count
    }
  })
}

test "a rally doesn't open without a road, or with one that its organizer hasn't seen" {
  play(() => {
    org = joined("org")
    id = built_rally(org, one_stage(Road {}))
    expect open_rally(id, org) fails e
      and e.message == "Add a piece of road before you open the rally."
    seen = seen_design(id, org)
    save_stages(id, org, one_stage())
    expect org.send(Server.roads.open(id, seen)) fails e and e.code == "changed_elsewhere"
  })
}

test "a rally doesn't open if its stages have been moved since the organizer looked" {
  play(() => {
    org = joined("org")
    id = built_rally(org, three_stages())
    seen = seen_design(id, org)
    save_stages(id, org, three_stages().reversed())
    expect org.send(Server.roads.open(id, seen)) fails e and e.code == "changed_elsewhere"
  })
}

test "an open rally can't be changed or deleted" {
  play(() => {
    org = joined("org")
    id = opened_rally(org)
    expect save_stages(id, org, one_stage(Road {})) fails e
      and e.message.contains("has already opened")
    expect org.send(Server.roads.delete(id, seen_design(id, org))) fails e
      and e.message.contains("has already opened")
  })
}

test "opening locks every stage, and shows no road to a member with no seat" {
  play(() => {
    (org, bo, stages) = (joined("org"), joined("bo"), three_stages())
    id = opened_rally(org, three_stages())
    extra: List<StageDesign> = [StageDesign { ..stages[2], id: 4, word_limit: 6 }]
    fewer = stages[..2].list()
    for changed in [stages + extra, fewer + extra, stages.reversed(), fewer] {
      expect save_stages(id, org, changed) fails e and e.message.contains("has already opened")
    }

    expect bo.send(Server.roads.design(id)) fails e and e.kind is :forbidden
    for stage in 1..=3 {
      expect bo.send(Server.roads.one(id, stage)) fails e and e.kind is :forbidden
    }
  })
}

test "nobody else can see, change, open or delete a rally that's being built" {
  play(() => {
    (org, bo) = (joined("org"), joined("bo"))
    id = built_rally(org)
    (seen, change) = (seen_design(id, org), change_of_stages(id, org, one_stage(Road {})))
    expect bo.send(Server.roads.design(id)) fails e and e.kind is :not_found
    expect bo.send(Server.roads.save(id, change)) fails e and e.kind is :not_found
    expect bo.send(Server.roads.open(id, seen)) fails e and e.kind is :not_found
    expect bo.send(Server.roads.delete(id, seen)) fails e and e.kind is :not_found
  })
}
