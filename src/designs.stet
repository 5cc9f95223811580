// The routes by which designers enter designs.
import error
import json { Json }
import sql { Row }
import server/db { Tx }
import server/http { Created }
import server/row_ids { Id }
import server/verbs { Verbs }
import ./access { Designer, Designs }
import ./hardware { Hardware, Layout, Name }
import ./mistakes { Mistake }

pub fn add_routes(edit router: http.Router<Text>) {
  router.with(http.Options { max_body: 8 << 20 }, large => {
    large.change("POST /designs", add_design)
  })
}

data NewDesign is Json { name: Name, hardware: Hardware }
data Summary is Json, Row { id: Id<Designs>, name: Text }

fn add_design(designer: Designer, edit tx: Tx, new: NewDesign) -> Created<Summary> {
  _ = Layout.of(new.hardware) catch Mistake(mistake) { fail mistake.error() }
  added = tx.execute_one<Summary>("""
    insert into {access.designs_to_edit(designer)} (name, hardware)
    values ({new.name}, {json.AsText(new.hardware)})
    on conflict (name) do nothing returning id, name
    """)
  Created(added else fail error.conflict("another design has this name", code: "name_taken"))
}
