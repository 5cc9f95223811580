// The routes that say what's joined to what in a unit.
import json { Json }
import server/db { Tx }
import server/http { SignedIn }
import server/verbs { Verbs }
import ./hardware { FullName }
import ./mistakes { Mistake }
import ./units
import ./views { Step }

pub fn add_routes(edit router: http.Router<Text>) {
  router.query("GET /units/:id/groups", list_groups)
  router.query("GET /units/:id/continuity", probe)
}

data Groups is Json { groups: List<List<Text>> }

fn list_groups(_: SignedIn<Text>, edit tx: Tx, id: Int) -> Groups {
  unit = units.load(edit tx, id)
  Groups { groups: unit.circuit().groups().map(group => views.pins(unit.layout, group)) }
}

data Probes is http.Query { from: FullName, to: FullName }
data Reading is Json { joined: Bool, path: List<Step>? }

fn probe(_: SignedIn<Text>, edit tx: Tx, id: Int, probes: Probes) -> Reading {
  unit = units.load(edit tx, id)
  (from, to) = (unit.layout.pin(probes.from), unit.layout.pin(probes.to)) catch Mistake(mistake) {
    fail mistake.error()
  }

  route = unit.circuit().route(from, to)
  Reading { joined: route is not none, path: route.map(links => views.steps(unit.layout, links)) }
}
