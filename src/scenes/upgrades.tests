// Starting on a database that an earlier build left.
import error
import sql
import server/db { Schema }
import server/test_db
import ../main
import ./actions {
  add_rework, expect_applied, expect_moved, is_name_taken, is_ready, pairs_on, request_account,
}
import ./bodies { unwire }
import ./harness { OlderDatabase, admin, wait_until_serving, with_server_on, with_token }

with main

test "a token that an earlier version stored for the first admin stops working" {
  old_tokens: [Sql] = [
    "update account set token_hash = sha256('the token of the first admin')",
    "insert into account (name, role, token_hash) values ('ada', 'admin', sha256('the token of the second admin'))",
  ]

  with_server_on(:before_admin_token_rule, inserts: old_tokens, () => {
    expect with_token("ada", "the token of the second admin").get("/designs").status() == 200
    expect with_token("first", "the token of the first admin").get("/designs").status() == 401
  })
}

test "accounts from an earlier version keep their names and tokens, and those names stay taken" {
  old_accounts: [Sql] = [
    """
      insert into account (name, role, token_hash) values
        ('Tom', 'technician', sha256('the token of old account 2')),
        ('Tom', 'designer', sha256('the token of old account 3')),
        ('   ', 'technician', sha256('the token of old account 4')),
        ('admin', 'admin', sha256('the token of old account 5'))
      """,
    `insert into design (name, hardware, intent) values ('Empty', '{"boards":[]}', '{"nets":[],"supplies":[]}')`,
    "insert into unit (serial, design_id) values ('P1', 1)",
    """
      insert into change (unit_id, number, details, author_id)
      select 1, id - 1, jsonb_build_object('kind', 'remove_wire', 'wire', 1), id
      from account where id > 1
      """,
  ]

  with_server_on(:before_unique_names, inserts: old_accounts, () => {
    for at, name in ["Tom", "Tom", "   ", "admin"] {
      id = at + 2
      log = with_token("account {id}", "the token of old account {id}").get("/units/1/changes")
      expect log.status() == 200 and log.text_at("items.{at}.author") == name
      expect admin().post("/accounts/{id}/token", "").status() == 201
    }

    expect is_name_taken(request_account("Tom")) and is_name_taken(request_account("admin"))
  })
}

test "a log from before reworks reads as it did, and takes one" {
  old_rows: [Sql] = [
    """
      insert into design (name, hardware, intent) values ('Old', jsonb_build_object('boards',
        jsonb_build_array(jsonb_build_object('name', 'a', 'pins', array['1', '2']))),
        jsonb_build_object('nets', '[]'::jsonb, 'supplies', '[]'::jsonb))
      """,
    "insert into unit (serial, design_id) values ('P1', 1)",
    `insert into change (unit_id, number, details, author_id) values (1, 1, '{"kind":"add_wire","from":"a:1","to":"a:2"}', 1)`,
  ]

  with_server_on(:before_reworks, inserts: old_rows, () => {
    expect not admin().get("/units/1/changes").contains("rework")
    expect_applied("/units/1", add_rework("Unwire", [unwire("a:2", "a:1")]), 2, 2)
  })
}

test "a unit from before moves keeps its mark and its comparison until it's moved" {
  old_rows: [Sql] = [
    """
      insert into design (name, hardware, intent)
      select name, jsonb_build_object('boards',
        jsonb_build_array(jsonb_build_object('name', 'a', 'pins', array['1', '2', '3']))),
        jsonb_build_object('nets', '[]'::jsonb, 'supplies', '[]'::jsonb)
      from unnest(array['Old', 'Old B']) name
      """,
    "insert into unit (serial, design_id) values ('P1', 1), ('P2', 1)",
    `insert into change (unit_id, number, details, author_id) values (1, 1, '{"kind":"add_wire","from":"a:1","to":"a:2"}', 1)`,
    `insert into change (unit_id, number, details, author_id) values (1, 2, '{"kind":"add_wire","from":"a:2","to":"a:3"}', 1)`,
    "insert into ready_mark (unit_id, change_count, design_revision, author_id) values (1, 2, 1, 1)",
  ]

  with_server_on(:before_moves, inserts: old_rows, () => {
    rest = "/units/1/differences/2?after=1.2_2.0_0.2"
    expect is_ready("/units/1") and pairs_on(admin().get(rest)) == ["a:2 a:3 P1"]
    expect_moved("/units/1", 2)
    expect not is_ready("/units/1") and admin().get(rest).text_at("code") == "unit_changed"
  })
}

// The migrations of the last build that had no moves.
type BeforeMoves {}
BeforeMoves is Schema { steps = OlderDatabase.before_moves.migrations() }

test "a build from before moves doesn't start on a database that this one has started on" {
  // The database is from before moves, or from a build that had them and kept no other out.
  older = each<OlderDatabase>(:before_moves, :with_moves)
  with_server_on(older, inserts: ["update st_step set blocks_rollback = false"], () => {
    wait_until_serving()
    with db.Pool = db.new_pool() {
      var opened = test_db.of_scene()
      expect opened.migrate<BeforeMoves>() fails error.Error { .. }
    }
  })
}
