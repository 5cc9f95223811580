// The routes by which designers enter designs.
import error
import json { Json }
import sql { Row }
import server/db { Tx }
import server/http { Created }
import server/row_ids { Id }
import server/verbs { Verbs }
import ./access { Designer, Designs }

pub fn add_routes(edit router: http.Router<Text>) { router.change("POST /designs", add_design) }

type Name = Text where 1 <= it.char_count() <= 64

data NewDesign is Json { name: Name }
data Summary is Json, Row { id: Id<Designs>, name: Text }

fn add_design(designer: Designer, edit tx: Tx, new: NewDesign) -> Created<Summary> {
  added = tx.execute_one<Summary>("""
    insert into {access.designs_to_edit(designer)} (name) values ({new.name})
    on conflict (name) do nothing returning id, name
    """)
  Created(added else fail error.conflict("another design has this name", code: "name_taken"))
}
