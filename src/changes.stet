// The routes that add a change to a unit's log, and read the log.
import json { Json }
import sql { Row }
import server/db { Page, Tx }
import server/http { Created, SignedIn }
import server/owned
import server/verbs { Verbs }
import ./access { Identity, Writer }
import ./logs
import ./mistakes { Mistake }
import ./rebuild
import ./refusals
import ./units
import ./wiring { Change }

pub fn add_routes(edit router: http.Router<Identity>) {
  router.change("POST /units/:id/changes", log_change)
  router.query("GET /units/:id/changes", list_changes)
}

data Logged is Json { number: Int }

fn log_change(writer: Writer, edit tx: Tx, id: Int, change: Change) -> Created<Logged> {
  // The change goes at the end of its own unit's log as it was sent, and only if it's possible.
  claim before logs.append(_, _, unit_id, change_count, saved, _) {
    unit_id == id
      and saved.size == 1
      and saved[0] == change
      and any rebuild.load(_, loaded) returned unit {
        loaded == id
          and change_count == unit.wiring.change_count
          and unit.wiring.allows(unit.layout, change)
      }
  }

  claim before logs.append(_, _, _, _, _, rework_id) { rework_id is none }
  claim if succeeds { logs.append.calls.size == 1 }

  var unit = rebuild.load(edit tx, id)
  change_count = unit.wiring.change_count
  logs.check_room_for_change(change_count)
  unit.apply(change) catch Mistake(mistake) { fail refusals.mistake(mistake) }
  logs.append(writer, edit tx, id, change_count, [change], rework_id: none)
  Created(Logged { number: unit.wiring.change_count })
}

data Entry is Json, Row {
  number: Int,
  change: json.AsText<Change>,
  author: Text,
  logged_at: Moment,
  rework: Int?,
}

fn list_changes(
  _: SignedIn<Identity>,
  edit tx: Tx,
  id: Int,
  paging: owned.Wanted<100>,
) -> Page<Entry> {
  _ = units.find(edit tx, id)
  entries: sql.Rows<Entry> = """
    select change.number, change.details as change, author.name as author, change.logged_at,
      change.rework_id as rework
    from {access.changes()} join {access.authors()} author on author.id = change.author_id
    where change.unit_id = {id}
    """
  tx.page<Entry>(entries, "number", paging.page())
}
