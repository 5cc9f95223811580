// The routes that say what's joined to what in a unit.
import json { Json }
import server/db { Tx }
import server/http { SignedIn }
import server/verbs { Verbs }
import ./access { Identity }
import ./continuity { Circuit }
import ./faults
import ./hardware { FullName, Layout }
import ./intent { Plan }
import ./mistakes { Mistake }
import ./rebuild
import ./refusals
import ./views { ShownLink }

pub fn add_routes(edit router: http.Router<Identity>) {
  router.query("GET /units/:id/groups", list_groups)
  router.query("GET /units/:id/continuity", probe)
  router.query("GET /units/:id/faults", list_faults)
}

data Groups is Json { groups: List<List<Text>> }

fn list_groups(_: SignedIn<Identity>, edit tx: Tx, id: Int) -> Groups {
  unit = rebuild.load(edit tx, id)
  Groups { groups: unit.circuit().groups().map(group => views.pins(unit.layout, group)) }
}

data Probes is http.Query { from: FullName, to: FullName }
data Continuity is Json { joined: Bool, path: List<ShownLink>? }

fn probe(_: SignedIn<Identity>, edit tx: Tx, id: Int, probes: Probes) -> Continuity {
  unit = rebuild.load(edit tx, id)
  (from, to) = (unit.layout.pin(probes.from), unit.layout.pin(probes.to)) catch Mistake(mistake) {
    fail refusals.mistake(mistake)
  }

  path = unit.circuit().path(from, to)
  Continuity { joined: path is not none, path: path.map(links => views.links(unit.layout, links)) }
}

// `links` are those that lead from one of these nets to another, or to a pin that's in no net.
pub data Accidental { nets: List<Text>, pins_in_no_net: List<Text>, links: List<ShownLink> }
pub data Missing { net: Text, pieces: List<List<Text>> }
pub data Faults is Json { accidental_joins: List<Accidental>, missing_joins: List<Missing> }

fn list_faults(_: SignedIn<Identity>, edit tx: Tx, id: Int) -> Faults {
  unit = rebuild.load(edit tx, id)
  faults_in(unit.circuit(), unit.layout, unit.plan)
}

pub fn faults_in(circuit: Circuit, layout: Layout, plan: Plan) -> Faults {
  net_of = plan.net_of
  accidental_joins = faults.accidental_joins(circuit, net_of).map(join => Accidental {
    nets: Set.of(join.pins.filter_map(pin => copy net_of[pin])).keys(),
    pins_in_no_net: views.pins(layout, join.pins.filter(pin => net_of[pin] is none)),
    links: views.links(layout, join.links),
  })

  missing_joins = faults.missing_joins(circuit, net_of).map(join => Missing {
    net: join.net,
    pieces: join.pieces.map(piece => views.pins(layout, piece)),
  })

  Faults { accidental_joins, missing_joins }
}
