// The tables, and the rules that the database keeps.
import server/db
import server/idempotency_sql

pub type Migrations {}

// At startup the server runs any of these that it hasn't run before. To change a table, add a step
// at the end, and never edit one that has run.
pub Migrations is db.Schema {
  steps = [
    // Another app has another id, so neither starts on the other's database.
    db.app_id("d1297601bc6cd4d0"),
    idempotency_sql.create_table,
    db.step(
      "create_account",
      """
        create table account (
          id bigserial primary key,
          name text not null,
          role text not null check (role in ('investor', 'bookkeeper', 'founder')),
          token_hash bytea unique);
        insert into account (name, role) values ('admin', 'founder')
        """,
    ),
    db.step(
      "create_party",
      """
        create table party (
          id bigserial primary key,
          name text not null,
          kind text not null check (kind in ('customer', 'supplier', 'payroll')),
          unique (kind, name))
        """,
    ),
    db.step(
      "create_invoice",
      """
        create table invoice (
          id bigserial primary key,
          party_id bigint not null references party,
          number text not null,
          currency text not null check (currency in ('ars', 'usd')),
          amount numeric(14, 2) not null check (amount >= 0),
          due_on date not null,
          unique (party_id, number))
        """,
    ),
  ]
}
