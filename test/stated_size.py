#!/usr/bin/env python3
"""Loads books of the size that README.md gives, with the longest names, and has the built server
forecast, save, publish and review them. FLOWS sets another size."""
import http.client
import json
import os
import shutil
import subprocess
import sys
import time
from datetime import date, timedelta

TOKEN = "a token that is only for this test"
FLOWS = int(os.environ.get("FLOWS", "50050"))
BILLS = FLOWS // 65  # A weekly bill that was first due 364 days ago has 65 dates in a forecast.
LETTER = "ñ"


def call(method, path, body=None):
    connection = http.client.HTTPConnection("127.0.0.1", int(os.environ["PORT"]), timeout=60)
    headers = {"Content-Type": "application/json", "Authorization": f"Bearer {TOKEN}"}
    began = time.monotonic()
    connection.request(method, path, body and json.dumps(body), headers)
    reply = connection.getresponse()
    text = reply.read()
    connection.close()
    print(f"  {method} {path}: {time.monotonic() - began:.2f} s")
    assert reply.status < 300, (method, path, reply.status, text[:300])
    return json.loads(text) if text else None


def run_sql(statements):
    command = ["psql", "-XAtq1", "-v", "ON_ERROR_STOP=1", "-f", "-", os.environ["DATABASE_URL"]]
    subprocess.run(command, input=f"set client_encoding = 'UTF8'; {statements}".encode(), check=True)


def name(number):
    """Returns the SQL for a name of 200 letters that's different for each number."""
    return f"rpad(translate(({number})::text, '0123456789', 'áéíóúÁÉÍÓÚ'), 200, '{LETTER}')"


def start_books(kind):
    run_sql(f"""
        delete from snapshot; delete from recurring; delete from party;
        insert into party (name, kind) select {name("n")}, '{kind}' from generate_series(1, {BILLS}) n;
    """)


def add_weekly_bills(today):
    run_sql(f"""
        insert into recurring (party_id, title, currency, amount, repeats, first_due_on)
        select id, name, 'ars', 1, 'weekly', date '{today}' - 364 from party;
        analyze;
    """)


def review_a_week_on(today):
    """The built server's clock can't be moved on, so this moves today's part of the snapshot back."""
    earlier = today - timedelta(7)
    run_sql(f"""
        update snapshot set monday = monday - 7, forecast = replace(replace(forecast::text,
          '"day": "{today}"', '"day": "{earlier}"'), '"saved_on": "{today}"', '"saved_on": "{earlier}"')::jsonb;
    """)
    return call("GET", f"/forecast/review?week={earlier}&scenario_id=1")


def check_routes(today, flows, causes):
    shown = call("GET", "/forecast")
    assert sum(len(shown[rows]) for rows in ["recorded", "expected", "unbilled"]) == flows
    assert call("GET", "/unbilled")["items"] == shown["unbilled"]
    summary = call("POST", "/summaries", {"scenario_id": 1})
    assert summary["figures"]["shortfall"] == shown["scenarios"][0]["shortfall"]
    call("POST", "/forecast/snapshot")
    assert len(review_a_week_on(today)["causes"]) == causes


def main():
    call("PUT", "/cash/counts/2000-01-01", {"ars": 0, "usd": 0})
    today = date.fromisoformat(call("GET", "/forecast")["today"])
    call("POST", "/scenarios", {"name": "steady", "rates": [{"starts_on": str(today), "rate": 1500}]})

    print("bills that are a year behind")
    start_books("supplier")
    add_weekly_bills(today)
    check_routes(today, flows=BILLS * 65, causes=BILLS * 53)

    print("sales that are a year behind")
    start_books("customer")
    add_weekly_bills(today)
    check_routes(today, flows=BILLS * 65, causes=BILLS)


if not shutil.which("psql"):
    with open(os.environ["SKIP_FILE"], "w") as skipped:
        skipped.write("these books are loaded with psql")
    sys.exit()

server = subprocess.Popen([os.environ["PROGRAM"]], env={**os.environ, "ADMIN_TOKEN": TOKEN}, stdout=subprocess.PIPE, text=True)
try:
    assert server.stdout.readline().startswith("ready"), "the server didn't start"
    main()
finally:
    server.kill()
