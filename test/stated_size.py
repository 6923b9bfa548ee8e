#!/usr/bin/env python3
"""Loads books of the size that README.md gives, with the longest names and the most scenarios, and
has the built server forecast, save, publish and review them. FLOWS sets another size.
Books of invoices take over a minute, so they're left to slow/stated_size.sh."""
import os
import shutil
import sys
from datetime import timedelta

sys.dont_write_bytecode = True
from built_server import report_skipped, run_sql, running, timed

FLOWS = int(os.environ.get("FLOWS", "52000"))
BILLS = FLOWS // 65  # A weekly bill that was first due 364 days ago has 65 dates in a forecast.
LETTER = "\U0001d400"  # No letter takes more than these four bytes.


def name(number):
    """Returns the SQL for a name of 200 letters that's different for each number."""
    return f"rpad(translate(({number})::text, '0123456789', 'áéíóúÁÉÍÓÚ'), 200, '{LETTER}')"


def start_books(kind):
    run_sql(f"""
        delete from snapshot; delete from payment; delete from invoice; delete from recurring; delete from party;
        insert into party (name, kind) select {name("n")}, '{kind}' from generate_series(1, {BILLS}) n;
    """)


def add_weekly_bills(today):
    run_sql(f"""
        insert into recurring (party_id, title, currency, amount, repeats, first_due_on)
        select id, name, 'usd', 1, 'weekly', date '{today}' - 364 from party;
    """)


def add_invoices(each, due_on):
    """Each party gets so many."""
    run_sql(f"""
        insert into invoice (party_id, number, currency, amount, due_on)
        select id, {name("n")}, 'usd', 2, '{due_on}' from party, generate_series(1, {each}) n;
    """)


def pay(amount, paid_on, limit="all"):
    run_sql(f"insert into payment (invoice_id, amount, paid_on) select id, {amount}, '{paid_on}' from invoice limit {limit};")


def review_a_week_on(today):
    """The built server's clock can't be moved on, so this moves today's flows back."""
    earlier = today - timedelta(7)
    run_sql(f"""
        update snapshot set monday = monday - 7, forecast = replace(replace(forecast::text,
          '"day": "{today}"', '"day": "{earlier}"'), '"saved_on": "{today}"', '"saved_on": "{earlier}"')::jsonb;
        update payment set paid_on = paid_on - 7;
    """)
    return timed("GET", f"/forecast/review?week={earlier}&scenario_id=1")


def check_routes(today, flows, causes):
    run_sql("analyze party, recurring, invoice, payment;")
    shown = timed("GET", "/forecast")
    assert sum(len(shown[rows]) for rows in ["recorded", "expected", "unbilled"]) == flows
    assert timed("GET", "/unbilled")["items"] == shown["unbilled"]
    summary = timed("POST", "/summaries", {"scenario_id": 1})
    assert summary["figures"]["shortfall"] == shown["scenarios"][0]["shortfall"]
    timed("POST", "/forecast/snapshot")
    found = review_a_week_on(today)["causes"]
    assert sum(cause["reason"] != "exchange_differed" for cause in found) == causes


def check_bills(today):
    print("bills that are a year behind")
    start_books("supplier")
    add_weekly_bills(today)
    check_routes(today, flows=BILLS * 65, causes=BILLS * 53)

    print("sales that are a year behind")
    start_books("customer")
    add_weekly_bills(today)
    check_routes(today, flows=BILLS * 65, causes=BILLS)
    assert len(timed("GET", f"/unbilled?through={today + timedelta(365)}")["items"]) == BILLS * 105


def check_invoices(today):
    print("invoices that are both overdue and expected")
    start_books("customer")
    add_invoices(65, due_on=today - timedelta(100))
    pay(2, paid_on=today, limit=3)
    check_routes(today, flows=BILLS * 65, causes=BILLS * 65 - 3)

    print("invoices that were partly paid this week")
    start_books("supplier")
    add_invoices(33, due_on=today)
    pay(1, paid_on=today)
    check_routes(today, flows=BILLS * 66, causes=BILLS * 33)


def main():
    assert not timed("GET", "/parties")["items"], "this replaces the books, so it needs an empty database"
    timed("PUT", "/cash/counts/2000-01-01", {"ars": 0, "usd": 0})
    today = timed("GET", "/forecast")["today"]
    run_sql(f"""
        insert into scenario (name) select {name("n")} from generate_series(1, 50) n;
        insert into scenario_rate select id, date '{today}' + n, 1500 + n from scenario, generate_series(0, 399) n;
    """)

    if sys.argv[1:] == ["invoices"]:
        check_invoices(today)
    else:
        check_bills(today)


if shutil.which("psql"):
    with running():
        main()
else:
    report_skipped("these books are loaded with psql")
