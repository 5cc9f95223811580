// The routes by which designers enter designs, and anyone reads them.
import error
import json { Json }
import sql { Row }
import server/db { Page, Tx }
import server/http { Created, SignedIn }
import server/owned
import server/row
import server/row_ids { Id }
import server/verbs { Verbs }
import ./access { Designer, Designs, Identity }
import ./hardware { Hardware, Layout, Name }
import ./intent { Intent, NamedPins, Plan }
import ./mistakes { Mistake }
import ./refusals

pub fn add_routes(edit router: http.Router<Identity>) {
  router.read("GET /designs", list_designs)
  router.query("GET /designs/:id", show_design)
  router.with(http.Options { max_body: 8 << 20 }, large => {
    large.change("POST /designs", add_design)
    large.change("PUT /designs/:id/intent", replace_intent)
  })
}

// `revision` starts at 1, and goes up whenever the intent changes. The hardware never does.
data Summary is Json, Row { id: Id<Designs>, name: Text, revision: Int }

pub data Design is Json, Row {
  id: Id<Designs>,
  name: Text,
  revision: Int,
  hardware: json.AsText<Hardware>,
  intent: json.AsText<Intent>,
}

fn list_designs(_: SignedIn<Identity>, paging: owned.Wanted<100>) -> Page<Summary> {
  db.page<Summary>(access.designs(), "id", paging.page())
}

fn show_design(_: SignedIn<Identity>, edit tx: Tx, id: Int) -> Design { find(edit tx, id) }

pub fn find(edit tx: Tx, id: Int) -> Design { error.found(tx.find<Design>(access.designs(), id)) }

// For a request's `design_id`, which gets 400 and not 404 if there's no such design.
pub fn check_id(edit tx: Tx, id: Int) -> Int {
  found = tx.one<Int>("select id from {access.designs()} where id = {id}")
  error.check_field("design_id", found, "isn't a design's id")
}

fn checked_plan(hardware: Hardware, intent: Intent) -> Plan {
  Plan.of(intent, Layout.of(hardware)) catch Mistake(mistake) { fail refusals.mistake(mistake) }
}

pub fn Design.layout(self) -> Layout {
  Layout.of(@hardware.value) catch Mistake(_) { panic("designs are checked before they're saved") }
}

fn Design.plan(self) -> Plan {
  Plan.of(@intent.value, @layout()) catch Mistake(_) {
    panic("designs are checked before they're saved")
  }
}

data NewDesign is Json { name: Name, hardware: Hardware, intent: Intent }

fn add_design(designer: Designer, edit tx: Tx, new: NewDesign) -> Created<Summary> {
  _ = checked_plan(new.hardware, new.intent)
  added = tx.execute_one<Summary>("""
    insert into {access.designs_to_edit(designer)} (name, hardware, intent)
    values ({new.name}, {json.AsText(new.hardware)}, {json.AsText(new.intent)})
    on conflict (name) do nothing returning id, name, revision
    """)
  Created(added else fail error.conflict("another design has this name", code: "name_taken"))
}

type Revision = Int where it >= 1

// `revision` is that of the nets and supplies which these are meant to replace.
pub data Edit is Json { revision: Revision, nets: List<NamedPins>, supplies: List<NamedPins> }

fn Edit.intent(self) -> Intent { Intent { nets: @nets, supplies: @supplies } }

fn replace_intent(designer: Designer, edit tx: Tx, id: Int, sent: Edit) -> Summary {
  claim before save_edit(_, _, saved_id, saved) { saved_id == id and saved == sent }

  design = find(edit tx, id)

  // Plans are compared, since the order in which things are listed means nothing.
  if checked_plan(design.hardware.value, sent.intent()) == design.plan() {
    return Summary { id: design.id, name: design.name, revision: design.revision }
  }

  if sent.revision != design.revision { fail refusals.stale_revision(design.revision) }
  save_edit(designer, edit tx, id, sent)
}

fn save_edit(designer: Designer, edit tx: Tx, id: Int, sent: Edit) -> Summary {
  row.required(tx.execute_one<Summary>("""
    update {access.designs_to_edit(designer)}
    set intent = {json.AsText(sent.intent())}, revision = revision + 1 where id = {id}
    returning id, name, revision
    """))
}
