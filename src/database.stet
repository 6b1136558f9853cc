// The tables. `stet test` checks every statement in the program against them.
import server/db
import server/idempotency_sql

pub type Migrations {}

// At startup the server runs any of these that it hasn't run before. To change a table, add a step
// at the end, and never edit one that has run. For a rule that spans rows, such as a total, add a
// step from server/db_rules (`stet doc SQL-RULES.checked`).
pub Migrations is db.Schema {
  steps = [
    // Another app has another id, so neither starts on the other's database. Only change it if you
    // copy this project to begin a new app.
    db.app_id("16c63c628e898cff"),
    idempotency_sql.create_table,
    db.step(
      "create_room_type",
      "create table room_type (code text primary key, name text not null, rank bigint not null)",
    ),
    db.step(
      "create_tour_operator",
      """
        create table tour_operator (
          id bigserial primary key,
          name text not null unique,
          currency text not null)
        """,
    ),
    db.step(
      "create_account",
      """
        create table account (
          id bigserial primary key,
          name text not null,
          role text not null,
          operator_id bigint references tour_operator,
          token_hash bytea unique,
          check ((role = 'operator') = (operator_id is not null)));
        insert into account (name, role) values ('admin', 'manager')
        """,
    ),
    db.step(
      "create_block",
      """
        create table block (
          id bigserial primary key,
          operator_id bigint not null references tour_operator,
          room_type text not null references room_type,
          night date not null,
          price numeric(10, 2) not null check (price >= 0),
          guaranteed bigint not null check (guaranteed >= 0),
          returnable bigint not null,
          returned bigint not null default 0 check (returned between 0 and returnable),
          cutoff date not null check (cutoff <= night),
          unique (operator_id, night, room_type))
        """,
    ),
  ]
}
