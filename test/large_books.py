#!/usr/bin/env python3
"""Enters large, random books into the built server from several clients at once, and compares its
forecast with a plain model that's written from README.md. SCALE multiplies the size of the books."""
import calendar
import http.client
import json
import os
import random
import subprocess
import time
from collections import defaultdict
from concurrent.futures import ThreadPoolExecutor
from datetime import date, timedelta
from fractions import Fraction
from math import ceil, floor
from statistics import median_high

TOKEN = "a token that is only for this test"
SCALE = int(os.environ.get("SCALE", "1"))
rng = random.Random(13)


def call(method, path, body=None, status=None):
    connection = http.client.HTTPConnection("127.0.0.1", int(os.environ["PORT"]), timeout=60)
    headers = {"Content-Type": "application/json", "Authorization": f"Bearer {TOKEN}"}
    connection.request(method, path, body and json.dumps(body, default=str), headers)
    reply = connection.getresponse()
    text = reply.read()
    connection.close()
    assert reply.status == status if status else reply.status < 300, (method, path, reply.status, text[:300])
    return json.loads(text, parse_float=Fraction) if text else None


def add_all(path, rows):
    with ThreadPoolExecutor(4) as pool:
        for row, saved in zip(rows, pool.map(lambda row: call("POST", path, row), rows)):
            row["id"] = saved["id"]
    return rows


def timed(method, path, body=None, status=None):
    began = time.monotonic()
    reply = call(method, path, body, status)
    print(f"{method} {path}: {time.monotonic() - began:.2f} s")
    return reply


def due_date(bill, index):
    first = bill["first_due_on"]
    if bill["repeats"] == "weekly":
        return first + timedelta(weeks=index)
    year, month = divmod(first.year * 12 + first.month - 1 + index, 12)
    return date(year, month + 1, min(first.day, calendar.monthrange(year, month + 1)[1]))


class Books:
    def __init__(self, today):
        def day(earliest, latest):
            return today + timedelta(rng.randint(earliest, latest))

        def money(party):
            if party["kind"] == "supplier" or rng.random() < 0.05:
                return {"party_id": party["id"], "currency": "usd", "amount": rng.randint(1, 50_000) / 100}
            return {"party_id": party["id"], "currency": "ars", "amount": rng.randint(1, 90_000_000) / 100}

        kinds = ["customer", "customer", "supplier", "payroll"] * 200 * SCALE
        parties = add_all("/parties", [{"name": f"Party {i}", "kind": kind} for i, kind in enumerate(kinds)])
        self.customers = {party["id"] for party in parties if party["kind"] == "customer"}
        self.bills = add_all("/recurring", [
            {**money(party), "title": "fee", "repeats": rng.choice(["weekly", "monthly"]), "first_due_on": day(-20, 20)}
            for party in parties if party["kind"] != "customer"
        ])

        invoices = [{**money(rng.choice(parties)), "due_on": day(-120, 100), "is_one_off": True} for _ in range(4000 * SCALE)]
        for bill in self.bills:
            replaces, unnamed = (due_date(bill, index) for index in rng.sample(range(4), 2))
            invoices.append({
                "party_id": bill["party_id"], "currency": bill["currency"], "amount": rng.randint(1, 500),
                "due_on": replaces + timedelta(10), "recurring_id": bill["id"], "replaces": replaces,
            })
            invoices.append({
                "party_id": bill["party_id"], "currency": bill["currency"], "amount": rng.randint(1, 500),
                "due_on": unnamed + timedelta(rng.randint(-3, 3)), "recurring_id": bill["id"],
            })
        for number, invoice in enumerate(invoices):
            invoice["number"] = str(number)
            paid_on = invoice["due_on"] + timedelta(rng.randint(-5, 40))
            if paid_on <= today and rng.random() < 0.9:
                invoice["paid_on"] = paid_on
        self.invoices = add_all("/invoices", invoices)

        self.counted_on, self.count = day(-10, -10), {"ars": 900_000_000 * SCALE, "usd": 200_000 * SCALE}
        call("PUT", f"/cash/counts/{self.counted_on}", self.count)

        # These are as many scenarios and rates as are allowed.
        self.scenarios = add_all("/scenarios", [
            {"name": f"Path {n}", "rates": [{"starts_on": today + timedelta(i), "rate": 100.25 + n * i * 2} for i in range(400)]}
            for n in range(50)
        ])

    def model(self, today):
        """Returns the cash on hand by currency, and what's expected by day and currency, in cents."""
        cash = {currency: 100 * amount for currency, amount in self.count.items()}
        expected, lateness = defaultdict(int), defaultdict(list)
        for invoice in self.invoices:
            if "paid_on" in invoice and invoice["party_id"] in self.customers:
                lateness[invoice["party_id"]].append(max(0, (invoice["paid_on"] - invoice["due_on"]).days))
        typical = median_high(days for history in lateness.values() for days in history)

        for invoice in self.invoices:
            is_sale = invoice["party_id"] in self.customers
            cents = round(invoice["amount"] * 100) * (1 if is_sale else -1)
            if "paid_on" in invoice:
                cash[invoice["currency"]] += cents if invoice["paid_on"] >= self.counted_on else 0
            elif is_sale:
                # If this day has passed, the plan never comes to it.
                history = lateness[invoice["party_id"]]
                delay = median_high(history) if len(history) >= 3 else typical
                expected[invoice["due_on"] + timedelta(delay), invoice["currency"]] += cents
            else:
                expected[max(invoice["due_on"], today), invoice["currency"]] += cents

        replaced = {(invoice.get("recurring_id"), invoice.get("replaces")) for invoice in self.invoices}
        replaced |= {
            (invoice.get("recurring_id"), invoice["due_on"] + timedelta(days))
            for invoice in self.invoices if "replaces" not in invoice for days in range(-3, 4)
        }
        for bill in self.bills:
            for due in (due_date(bill, index) for index in range(20)):
                if (bill["id"], due) not in replaced:
                    expected[max(due, today), bill["currency"]] -= round(bill["amount"] * 100)
        return cash, expected


def check_scenario(shown, rates, today, cash, expected):
    ars, usd, shortfall, closings, trades = cash["ars"], cash["usd"], None, [], []
    for day in (today + timedelta(i) for i in range(91 - today.weekday())):
        rate = Fraction([point["rate"] for point in rates if point["starts_on"] <= day][-1])
        ars, usd = ars + expected[day, "ars"], usd + expected[day, "usd"]
        bought = -usd if usd < 0 else -min(usd, ceil(max(-ars, 0) / rate))
        ars, usd = ars + floor(-bought * rate), usd + bought
        if bought:
            trades.append((str(day), bought))
        if ars < 0 and not shortfall:
            shortfall = {"day": str(day), "week": len(closings) + 1, "missing_ars": Fraction(-ars, 100)}
        if day.weekday() == 6:
            closings.append({"ars": Fraction(ars, 100), "usd": Fraction(usd, 100)})

    assert shown["shortfall"] == shortfall, (shown["shortfall"], shortfall)
    assert [(trade["day"], trade["amount"]["usd"] * 100) for trade in shown["exchanges"]] == trades
    assert [week["closing"] for week in shown["weeks"]] == closings
    assert [week["opening"] for week in shown["weeks"][1:]] == closings[:-1]


def main():
    call("PUT", "/cash/counts/2000-01-01", {"ars": 0, "usd": 0})
    books = Books(date.fromisoformat(call("GET", "/forecast")["today"]))
    call("POST", "/scenarios", {"name": "One too many", "rates": books.scenarios[0]["rates"]}, status=409)

    # These are as far from the first due date as can be. They're refused, so the model leaves them out.
    weekly = next(bill for bill in books.bills if bill["repeats"] == "weekly")
    call("PATCH", f"/recurring/{weekly['id']}", {"ends_on": "2099-12-24"})
    stray = {"party_id": weekly["party_id"], "recurring_id": weekly["id"], "number": "stray", "currency": "ars", "amount": 1}
    for due_on in ["2000-01-01", "2099-12-31"]:
        assert timed("POST", "/invoices", {**stray, "due_on": due_on}, status=400)["field"] == "replaces"

    forecast = timed("GET", "/forecast")
    today = date.fromisoformat(forecast["today"])  # Midnight may have passed.
    cash, expected = books.model(today)
    assert {currency: amount * 100 for currency, amount in forecast["cash"].items()} == cash
    shown = {scenario["id"]: scenario for scenario in forecast["scenarios"]}
    for scenario in books.scenarios:
        check_scenario(shown[scenario["id"]], scenario["rates"], today, cash, expected)
    short = sum(scenario["shortfall"] is not None for scenario in shown.values())
    print(f"{len(forecast['expected'])} expected flows, and a shortfall in {short} scenarios")

    for path in ["/habits", "/scenarios", "/cash", "/invoices?is_open=true"]:
        timed("GET", path)
    timed("POST", "/forecast/snapshot")
    timed("POST", "/summaries", {"scenario_id": books.scenarios[0]["id"], "note": "ñ" * 5000})


server = subprocess.Popen([os.environ["PROGRAM"]], env={**os.environ, "ADMIN_TOKEN": TOKEN}, stdout=subprocess.PIPE, text=True)
try:
    assert server.stdout.readline().startswith("ready"), "the server didn't start"
    main()
finally:
    server.kill()
