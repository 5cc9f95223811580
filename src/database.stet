// The tables. `stet test` checks every statement in the program against them.
import server/db
import server/db_rules
import server/idempotency_sql

pub type Migrations {}

const mark_is_current: Literal = """
  new.change_count = (select count(*) from change where change.unit_id = new.unit_id)
  and new.design_revision = (
    select design.revision from unit join design on design.id = unit.design_id
    where unit.id = new.unit_id)
  """

// At startup the server runs any of these that it hasn't run before. To change a table, add a step
// at the end, and never edit one that has run. For a rule that spans rows, such as a total, add a
// step from server/db_rules (`stet doc SQL-RULES.checked`).
pub Migrations is db.Schema {
  steps = [
    // Another app has another id, so neither starts on the other's database. Only change it if you
    // copy this project to begin a new app.
    db.app_id("3e840976337fd7c1"),
    idempotency_sql.create_table,
    db.step(
      "create_account",
      """
        create table account (
          id bigserial primary key,
          name text not null,
          role text not null,
          token_hash bytea unique);
        insert into account (name, role) values ('admin', 'admin')
        """,
    ),
    db.step(
      "create_design",
      """
        create table design (
          id bigserial primary key,
          name text not null unique,
          hardware jsonb not null,
          intent jsonb not null,
          revision bigint not null default 1)
        """,
    ),
    db.step(
      "create_unit",
      """
        create table unit (
          id bigserial primary key,
          serial text not null unique,
          design_id bigint not null references design);
        create table change (
          unit_id bigint not null references unit,
          number bigint not null check (number >= 1),
          details jsonb not null,
          author_id bigint not null references account,
          logged_at timestamptz not null default now(),
          primary key (unit_id, number))
        """,
    ),

    // A log is replayed on its design's hardware, so neither may be rewritten.
    db_rules.on_update("hardware_is_final", "design", "new.hardware = old.hardware"),
    db_rules.on_update("change_is_final", "change", "false"),
    db_rules.on_delete("change_is_kept", "change", "false"),
    db.step(
      "create_ready_mark",
      """
        create table ready_mark (
          unit_id bigint primary key references unit,
          change_count bigint not null,
          design_revision bigint not null,
          author_id bigint not null references account,
          marked_at timestamptz not null default now())
        """,
    ),

    // A mark stands for a length of log and a revision, so each of those may only ever mean one
    // wiring and one list of supplies.
    db_rules.on_update("unit_keeps_design", "unit", "new.design_id = old.design_id"),
    db_rules.on_update(
      "new_intent_has_new_revision",
      "design",
      "new.revision > old.revision or (new.revision = old.revision and new.intent = old.intent)",
    ),
    db_rules.on_insert(
      "change_follows_last",
      "change",
      """
        new.number = 1 or exists (
          select 1 from change earlier
          where earlier.unit_id = new.unit_id and earlier.number = new.number - 1)
        """,
    ),

    // A mark that ran ahead of its unit would start to count later, for wiring that nobody checked.
    db_rules.on_insert("new_mark_is_current", "ready_mark", mark_is_current),
    db_rules.on_update("renewed_mark_is_current", "ready_mark", mark_is_current),

    // The first admin's token is ADMIN_TOKEN. A stored one would outlast a change of that.
    db.step(
      "first_admin_has_no_stored_token",
      """
        update account set token_hash = null where id = 1;
        alter table account add constraint first_admin_has_no_stored_token
          check (id <> 1 or token_hash is null)
        """,
    ),

    // Accounts that already share a name keep it. The first of them stays in the index, so the name
    // is still taken.
    db.step(
      "account_names_are_unique",
      """
        alter table account add column is_old_namesake boolean not null default false;
        update account set is_old_namesake = true
          where exists (
            select 1 from account earlier where earlier.name = account.name and earlier.id < account.id);
        create unique index account_names_are_unique on account (name) where not is_old_namesake
        """,
    ),
    db.step(
      "create_rework",
      """
        create table rework (
          id bigserial primary key,
          design_id bigint not null references design,
          name text not null,
          reason text not null,
          changes jsonb not null,
          unique (design_id, name))
        """,
    ),
    db_rules.on_update("rework_is_final", "rework", "false"),
    db_rules.on_delete("rework_is_kept", "rework", "false"),
    db.step(
      "changes_name_their_rework",
      "alter table change add column rework_id bigint references rework",
    ),

    // A unit may now go to another design. That alters its wiring and adds nothing to its log, so
    // it's counted for a comparison to notice, and can't leave a mark behind. A build that
    // doesn't read the count would go on with a comparison across a move, so it mustn't start.
    db.step("count_moves", "alter table unit add column move_count bigint not null default 0")
      .block_rollback(),
    db_rules.on_update(
      "move_is_counted",
      "unit",
      """
        new.move_count > old.move_count
        or (new.move_count = old.move_count and new.design_id = old.design_id)
        """,
    ),
    db_rules.on_update(
      "moved_unit_has_no_mark",
      "unit",
      """
        new.design_id = old.design_id
        or not exists (select 1 from ready_mark where ready_mark.unit_id = new.id)
        """,
    ),
    db_rules.drop("unit_keeps_design"),
  ]
}
