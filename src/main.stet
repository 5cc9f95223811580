// A record of how each prototype is wired, as an HTTP API on Postgres. Any number of copies can
// share the database. NOTES.md lists the rules that must always hold.

import cores
import keys
import settings
import system
import tasks
import server/config
import server/db { Db }
import server/http
import ./access { Identity, Role }
import ./accounts
import ./changes
import ./comparison
import ./database
import ./designs
import ./logs
import ./moves
import ./preview
import ./ready
import ./rebuild
import ./refusals
import ./reports
import ./reworks
import ./units
import ./wiring { Wiring }

// Whatever the route, a table is only written after the caller's token has been checked in the same
// transaction.
claim before access.accounts_for_admin(_) inside db.change { access.hold_token returned _ }
claim before access.designs_to_edit(_) inside db.change { access.hold_token returned _ }
claim before access.units_to_add(_) inside db.change { access.hold_token returned _ }
claim before access.units_to_move(_) inside db.change { access.hold_token returned _ }
claim before access.changes_to_add(_) inside db.change { access.hold_token returned _ }
claim before access.marks_to_edit(_) inside db.change { access.hold_token returned _ }
claim before access.reworks_to_add(_) inside db.change { access.hold_token returned _ }

// Whatever the route, a mark is only saved for a unit that was read in the same transaction, and
// has passed the check on supplies.
claim never uses access.marks_to_edit except [ready.save_mark, ready.withdraw_mark]

claim before ready.save_mark(_, _, clearance) inside db.change {
  any rebuild.load returned unit { identical(unit, clearance.unit) }
}

// No other routes add to a log.
claim never uses access.changes_to_add except [logs.append]
claim never uses logs.append except [changes.log_change, reworks.apply]

// Whatever the route, a unit is only moved once its whole log has been replayed on the new design's
// hardware, and its mark has been withdrawn, in the same transaction.
claim never uses access.units_to_add except [units.add_unit]
claim never uses access.units_to_move except [moves.save_move]

claim before moves.save_move(_, _, id, design_id) inside db.change {
  any designs.find(_, found_id) returned design {
    found_id == design_id and any logs.read(_, log_id) returned log {
      log_id == id
        and any Wiring.replay(layout, replayed) returned _ {
          layout.is_of(design.hardware.value) and replayed == log
        }
    }
  }
}

claim before moves.save_move(_, _, moved, _) inside db.change {
  ready.withdraw_mark(id: moved) returned _
}

// Whatever the route, an edit is only saved if it names the revision that its design was found to
// have in the same transaction.
claim never uses access.designs_to_edit except [designs.add_design, designs.save_edit]

claim before designs.save_edit(_, _, id, sent) inside db.change {
  any designs.find(_, found_id) returned design {
    found_id == id and design.revision == sent.revision
  }
}

fn add_routes(edit router: http.Router<Identity>, opened: db.Database) {
  from opened

  accounts.add_routes(edit router)

  // Most of these rebuild a unit from its design and its log, which is slow at the largest sizes.
  router.with(http.Options { cpu: 10s, memory: 512 << 20 }, heavy => {
    designs.add_routes(edit heavy)
    units.add_routes(edit heavy)
    changes.add_routes(edit heavy)
    moves.add_routes(edit heavy)
    reports.add_routes(edit heavy)
    ready.add_routes(edit heavy)
    comparison.add_routes(edit heavy)
    reworks.add_routes(edit heavy)
    preview.add_routes(edit heavy)
  })

  router.health("/healthz", () => is_reachable(opened))
}

// This connects afresh, since the routes' pool may hold connections that an outage has left dead.
fn is_reachable(opened: db.Database) -> Bool {
  with db.Pool = db.new_pool(), Db = opened {
    tasks.limit_waits(3s, () => db.one<Int>("select 1") is not none) catch _ { false }
  }
}

// HOSTS lists the names that the server answers to, and DATABASE_URL names the database.
pub fn main() {
  system.private_file_modes()  // so that this machine's other users can't read what it saves
  host = settings.host("HOST") else "127.0.0.1"
  port = settings.port("PORT") else 8080
  admin_token = Keys.get("ADMIN_TOKEN") else fail config.invalid("ADMIN_TOKEN", "it isn't set")
  if not keys.has_min_size(admin_token, 16) {
    fail config.invalid("ADMIN_TOKEN", "it's under 16 bytes, so it could be guessed")
  }

  http_config = http.Config { max_body: 65_536, staff_role: Int(Role.admin) }

  // Check the settings first, since a migration can't be undone.
  http_config.validate(host)

  // Transactions behave as if they ran one at a time, across all copies of the server. So what a
  // handler has checked is still true when it commits.
  var opened = db.open_from_settings(db.all_serializable())
  opened.migrate<database.Migrations>()

  // Up to four cores serve requests. They share what's created above, and the database's
  // connections. Each has its own copy of anything that's created inside this call
  // (`stet doc SERVICE.cores`).
  cores.each(config.core_count(port), _ => {
    with Db = opened {
      http.serve(
        host,
        port,
        http_config,
        request => access.sign_in(request, admin_token),
        refusals.respond,
        router => add_routes(edit router, opened),
      )
    }
  })
}
