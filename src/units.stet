// The routes that add units and show them. rebuild.stet works out how one is wired.
import error
import json { Json }
import sql { Row }
import server/db { Page, Tx }
import server/http { Created, SignedIn }
import server/owned
import server/row_ids { Id, Searchable }
import server/verbs { Verbs }
import ./access { Identity, Units, Writer }
import ./designs
import ./hardware { Name }
import ./logs { max_changes }
import ./marks

pub fn add_routes(edit router: http.Router<Identity>) {
  router.change("POST /units", add_unit)
  router.read("GET /units", list_units)
  router.query("GET /units/:id", show_unit)
}

// A unit's row, with how far its log and its design have got, and the last mark that it was given.
pub data Stored is Row {
  id: Id<Units>,
  serial: Text,
  design_id: Int,
  change_count: Int,
  move_count: Int,
  design_revision: Int,
  marked_change_count: Int?,
  marked_revision: Int?,
  marked_by: Text?,
  marked_at: Moment?,
}

fn stored_units() -> sql.Rows<Stored> {
  """
    select unit.id, unit.serial, unit.design_id, log.change_count, unit.move_count,
      design.revision as design_revision, ready_mark.change_count as marked_change_count,
      ready_mark.design_revision as marked_revision, author.name as marked_by, ready_mark.marked_at
    from {access.units()}
    join {access.designs()} on design.id = unit.design_id
    cross join lateral (
      select count(*) as change_count from {access.changes()} where change.unit_id = unit.id) log
    left join {access.marks()} on ready_mark.unit_id = unit.id
    left join {access.authors()} author on author.id = ready_mark.author_id
    """
}

// Only `Stored.summary` makes one. A move's is also kept with its idempotency key, as JSON.
pub type Summary {
  pub readonly id: Id<Units>,
  serial: Text,
  pub readonly design_id: Int,
  change_count: Int,
  pub readonly ready: Bool,
  marked_by: Text?,
  marked_at: Moment?,
}

pub Summary is Json

// The library searches a write's reply for ids, so that no repeat shows a row that has been
// deleted. It can't look in a type with private fields unless this line lets it.
pub Summary is Searchable

pub fn Stored.summary(self) -> Summary {
  // Until the log is full, a mark counts for just as long as the log and the design are unchanged.
  claim if @change_count < max_changes {
    result.ready == (@marked_change_count == @change_count and @marked_revision == @design_revision)
  }

  // Whatever is done next to a ready unit can be logged, so no short can hide behind its mark.
  claim if result.ready { @change_count < max_changes }

  ready = marks.counts(@marked_change_count, @marked_revision, @change_count, @design_revision)
  Summary {
    id: @id,
    serial: @serial,
    design_id: @design_id,
    change_count: @change_count,
    ready,
    marked_by: if ready { @marked_by } else { none },
    marked_at: if ready { @marked_at } else { none },
  }
}

pub fn find_stored(edit tx: Tx, id: Int) -> Stored {
  error.found(tx.find<Stored>(stored_units(), id))
}

pub fn find(edit tx: Tx, id: Int) -> Summary { find_stored(edit tx, id).summary() }

data NewUnit is Json { serial: Name, design_id: Int }

fn add_unit(writer: Writer, edit tx: Tx, new: NewUnit) -> Created<Summary> {
  design_id = designs.check_id(edit tx, new.design_id)
  added = tx.execute_one<Int>("""
    insert into {access.units_to_add(writer)} (serial, design_id) values ({new.serial}, {design_id})
    on conflict (serial) do nothing returning id
    """)
  id = added else fail error.conflict("another unit has this serial", code: "serial_taken")
  Created(find(edit tx, id))
}

fn list_units(_: SignedIn<Identity>, paging: owned.Wanted<100>) -> Page<Summary> {
  page = db.page<Stored>(stored_units(), "id", paging.page())
  Page { items: page.items.map(stored => stored.summary()), next: page.next }
}

fn show_unit(_: SignedIn<Identity>, edit tx: Tx, id: Int) -> Summary { find(edit tx, id) }
