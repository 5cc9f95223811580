// A unit's log as it's stored. Its entries are numbered from 1, and are only ever added to.
import error
import json
import sql { Row }
import server/db { Tx }
import ./access { Changes, Writer }
import ./wiring { Change }

pub const max_changes = 2_000

pub fn read(edit tx: Tx, unit_id: Int) -> List<Change> {
  rows = tx.all<json.AsText<Change>>(
    "select details from {access.changes()} where unit_id = {unit_id} order by number"
  )
  rows.map(row => copy row.value)
}

// ## Whether there's room

pub fn check_room_for_change(change_count: Int) {
  claim succeeds == (change_count < max_changes)

  if change_count >= max_changes {
    fail log_full("this unit's log is full, at {max_changes} changes")
  }
}

pub fn check_room_for_steps(change_count: Int, step_count: Size) {
  claim if succeeds { change_count + step_count <= max_changes }

  if step_count > max_changes - change_count {
    fail log_full("the steps would take this unit's log past {max_changes} changes")
  }
}

fn log_full(message: error.Sentence) -> error.Error { error.conflict(message, code: "log_full") }

// ## Adding entries

data NewEntry is Row {
  unit_id: Int,
  number: Int,
  details: json.AsText<Change>,
  author_id: Int,
  rework_id: Int? = none,
}

// Adds `changes` to a log that has `change_count` entries, in one statement. The caller has checked
// that they're possible, and that there's room.
pub fn append(
  writer: Writer,
  edit tx: Tx,
  unit_id: Int,
  change_count: Int,
  changes: [Change],
  rework_id: Int?,
) {
  claim before save(_, _, entries) {
    entries.size == changes.size and every at, entry in entries {
      entry.unit_id == unit_id
        and entry.number == change_count + at + 1
        and entry.details.value == changes[at]
        and entry.rework_id == rework_id
    }
  }

  claim if succeeds { save.calls.size == 1 }

  entries = List.filled_by(changes.size, at => NewEntry {
    unit_id,
    number: change_count + at + 1,
    details: json.AsText(changes[at]),
    author_id: writer.account_id,
    rework_id,
  })

  save(writer, edit tx, entries)
}

fn save(writer: Writer, edit tx: Tx, entries: [NewEntry]) {
  claim before Tx.insert<Changes, sql.Everyone, NewEntry>(_, _, sent) {
    entries.size == 1 and identical(sent, entries[0])
  }

  claim before Tx.insert_all<Changes, sql.Everyone, NewEntry>(_, _, sent, _) {
    identical(sent, entries)
  }

  claim if succeeds {
    Tx.insert<Changes, sql.Everyone, NewEntry>.calls.size
        + Tx.insert_all<Changes, sql.Everyone, NewEntry>.calls.size
      == 1
  }

  // `insert` goes along with the commit, which saves a round trip on most changes.
  if entries is [entry] {
    tx.insert(access.changes_to_add(writer), entry)
  } else {
    _ = tx.insert_all(access.changes_to_add(writer), entries)
  }
}
