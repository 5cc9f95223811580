// The route that moves a unit to another design. Its log stays as it is, and is replayed on that
// design from then on.
import json { Json }
import server/db { Tx }
import server/http
import server/verbs { Verbs }
import ./access { Designer, Identity }
import ./designs
import ./logs
import ./mistakes { Misfit }
import ./ready
import ./refusals
import ./units { Summary }
import ./wiring { Wiring }

pub fn add_routes(edit router: http.Router<Identity>) {
  // Unlike `change`, this lets `show_moved` choose what a repeat shows.
  router.change_then("PUT /units/:id/design", move_unit, show_moved)
}

data Destination is Json { design_id: Int }

// The note is empty for the same reason as in `ready.mark_ready`.
fn move_unit(
  designer: Designer,
  edit tx: Tx,
  id: Int,
  sent: http.Later<Destination>,
) -> http.Noted<(), Summary> {
  // It moves no other unit, and ends no other unit's mark.
  claim before save_move(_, _, moved, _) { moved == id }
  claim before ready.withdraw_mark(_, _, unmarked) { unmarked == id }

  // The body is read after this, so that an unknown unit gets 404 even if the body would get 400.
  unit = units.find(edit tx, id)
  design_id = designs.check_id(edit tx, sent.read().design_id)
  if design_id == unit.design_id { return http.Noted { note: (), reply: unit } }

  layout = designs.find(edit tx, design_id).layout()
  _ = Wiring.replay(layout, logs.read(edit tx, id)) catch Misfit(entry) {
    fail refusals.misfit(entry)
  }

  // Nobody has checked the unit against this design's wiring and supplies.
  ready.withdraw_mark(designer.writer, edit tx, id)
  save_move(designer, edit tx, id, design_id)
  http.Noted { note: (), reply: units.find(edit tx, id) }
}

// A repeat gets the first reply, unless that shows a mark, which may have ended since.
fn show_moved(_: Designer, edit tx: Tx, first: Summary) -> Summary {
  if first.ready { units.find(edit tx, first.id.value) } else { first }
}

fn save_move(designer: Designer, edit tx: Tx, id: Int, design_id: Int) {
  tx.must_change("""
    update {access.units_to_move(designer)}
    set design_id = {design_id}, move_count = move_count + 1 where id = {id}
    """)
}
