// The tables, and the rules that the database keeps.
import server/db
import server/db_rules
import server/idempotency_sql
import server/jobs_sql

pub type Migrations {}

// At startup the server runs any of these that it hasn't run before. To change a table, add a step
// at the end, and never edit one that has run.
pub Migrations is db.Schema {
  steps = [
    // Another app has another id, so neither starts on the other's database.
    db.app_id("d1297601bc6cd4d0"),
    idempotency_sql.create_table,
    db.step(
      "create_account",
      """
        create table account (
          id bigserial primary key,
          name text not null,
          role text not null check (role in ('investor', 'bookkeeper', 'founder')),
          token_hash bytea unique);
        insert into account (name, role) values ('admin', 'founder')
        """,
    ),
    db.step(
      "create_party",
      """
        create table party (
          id bigserial primary key,
          name text not null,
          kind text not null check (kind in ('customer', 'supplier', 'payroll')),
          unique (kind, name))
        """,
    ),
    db.step(
      "create_invoice",
      """
        create table invoice (
          id bigserial primary key,
          party_id bigint not null references party,
          number text not null,
          currency text not null check (currency in ('ars', 'usd')),
          amount numeric(14, 2) not null check (amount >= 0),
          due_on date not null,
          unique (party_id, number))
        """,
    ),
    db.step(
      "create_payment",
      """
        create table payment (
          id bigserial primary key,
          invoice_id bigint not null references invoice,
          amount numeric(14, 2) not null check (amount > 0),
          paid_on date not null);
        create index payment_by_invoice on payment (invoice_id, id);
        create index payment_by_day on payment (paid_on)
        """,
    ),
    db_rules.always(
      "invoice_is_not_overpaid",
      "invoice",
      "amount >= (select coalesce(sum(amount), 0) from payment where invoice_id = invoice.id)",
      message: "the invoice's payments would add up to more than its amount",
    ),
    db.step(
      "create_cash",
      """
        create table cash_count (
          day date primary key,
          ars numeric(14, 2) not null,
          usd numeric(14, 2) not null);
        create table movement (
          id bigserial primary key,
          day date not null,
          note text not null,
          ars numeric(14, 2) not null,
          usd numeric(14, 2) not null);
        create index movement_by_day on movement (day)
        """,
    ),
    db.step(
      "create_recurring",
      """
        create table recurring (
          id bigserial primary key,
          party_id bigint not null references party,
          title text not null,
          currency text not null check (currency in ('ars', 'usd')),
          amount numeric(14, 2) not null check (amount > 0),
          repeats text not null,
          first_due_on date not null,
          ends_on date check (ends_on >= first_due_on),
          unique (party_id, id))
        """,
    ),
    db.step(
      "let_invoice_replace_recurring",
      """
        alter table invoice
          add recurring_id bigint,
          add replaces date,
          add foreign key (party_id, recurring_id) references recurring (party_id, id),
          add check ((recurring_id is null) = (replaces is null)),
          add constraint replaced_once unique (recurring_id, replaces)
        """,
    ),
    db.step(
      "create_scenario",
      """
        create table scenario (id bigserial primary key, name text not null unique);
        create table scenario_rate (
          scenario_id bigint not null references scenario on delete cascade,
          starts_on date not null,
          rate numeric(11, 4) not null check (rate between 1 and 1000000),
          primary key (scenario_id, starts_on))
        """,
    ),
    jobs_sql.create_calls_table,
    db.step(
      "create_snapshot",
      """
        create table snapshot (monday date primary key, forecast jsonb not null)
        """,
    ),
    db.step(
      "create_summary",
      """
        create table summary (
          id bigserial primary key,
          scenario text not null,
          note text not null,
          figures jsonb not null)
        """,
    ),
    db_rules.on_update("summary_is_final", "summary", "false"),
    db.step(
      "index_invoice_by_digits",
      """
        create index concurrently if not exists invoice_by_digits
        on invoice (party_id, regexp_replace(number, '[^0-9]', '', 'g'))
        """,
    ),
    db.step(
      "let_recurring_have_raises",
      "alter table recurring add raises jsonb not null default '[]'",
    ),
  ]
}
