#!/usr/bin/env python3
"""Enters large, random books into the built server from several clients at once, and compares its
answers with those of plain_model.py. SCALE multiplies the size of the books, and SEED draws others."""
import json
import os
import random
import re
import shutil
import sys
from collections import Counter
from concurrent.futures import ThreadPoolExecutor
from datetime import date, timedelta
from fractions import Fraction

sys.dont_write_bytecode = True
import plain_model as model
from built_server import call, report_skipped, run_sql, running, timed
from plain_model import CENT, cash, monday_of

SCALE = int(os.environ.get("SCALE", "1"))
rng = random.Random(int(os.environ.get("SEED", "13")))


# ## Calling the server

def call_all(requests):
    with ThreadPoolExecutor(4) as pool:
        return list(pool.map(lambda request: call(*request), requests))


def add_all(path, rows):
    """Gives each row its id, and returns them by that."""
    for row, saved in zip(rows, call_all([("POST", path, row) for row in rows])):
        row["id"] = saved["id"]
    return {row["id"]: row for row in rows}


# ## Entering the books, in both the server and the model

def amount_in(currency):
    return rng.randint(1, 50_000 if currency == "usd" else 90_000_000) * CENT


def money(party):
    currency = "usd" if party["kind"] == "supplier" or rng.random() < 0.05 else "ars"
    return {"party_id": party["id"], "currency": currency, "amount": amount_in(currency)}


def some_of(rows, share):
    return [row for row in rows if rng.random() < share]


class Bookkeeper:
    def __init__(self, books, today):
        self.books, self.today = books, today

    def day(self, earliest, latest):
        return self.today + timedelta(rng.randint(earliest, latest))

    def add_parties(self):
        kinds = ["customer", "customer", "supplier", "payroll"] * 200 * SCALE
        self.books.parties = add_all("/parties", [{"name": f"Party {i}", "kind": kind} for i, kind in enumerate(kinds)])

    def raises_for(self, bill):
        """Most start on a due date or a day to either side of one. A few bills get as many as are allowed."""
        days = {due + timedelta(rng.randint(-1, 1)) for due in some_of(model.due_dates(bill, self.day(100, 100)), 0.4)}
        if rng.random() < 0.1:
            days = [self.today + timedelta(offset) for offset in rng.sample(range(-400, 400), 100)]
        return [{"starts_on": day, "amount": amount_in(bill["currency"])} for day in rng.sample(sorted(days), len(days))]

    def add_bills(self):
        periods = [*model.PERIOD_WEEKS, *model.PERIOD_MONTHS]
        bills = [
            {**money(party), "title": "fee", "repeats": repeats, "first_due_on": self.day(-20, 20)}
            for party in self.books.parties.values() if party["kind"] != "customer" or rng.random() < 0.3
            for repeats in [rng.choice(["weekly", "monthly"]), *some_of(periods, 0.1)]
        ]
        for bill in bills:
            # These start early enough to fall due again, and some on a day that short months lack.
            if bill["repeats"] in model.PERIOD_MONTHS and rng.random() < 0.5:
                starts = [self.day(-360, -20) for _ in range(rng.choice([1, 30]))]
                bill["first_due_on"] = max(starts, key=lambda start: start.day)
            # These end within the thirteen weeks, on a due date or a day to either side of one.
            if rng.random() < 0.2:
                due = rng.choice(model.due_dates(bill, self.day(83, 83)))
                bill["ends_on"] = max(bill["first_due_on"], due + timedelta(rng.randint(-1, 1)))
            if rng.random() < 0.4:
                bill["raises"] = self.raises_for(bill)
        self.books.bills = add_all("/recurring", bills)

    def add_invoices(self):
        parties = list(self.books.parties.values())
        invoices = [
            {**money(rng.choice(parties)), "due_on": self.day(*span), "is_one_off": True}
            for span in [(-120, 100)] * 4000 * SCALE + [(-400, -365)] * 300 * SCALE
        ]
        guessed = []
        for bill in self.books.bills.values():
            dates = model.due_dates(bill, self.day(120, 120))[:6]
            for index, due in enumerate(rng.sample(dates, min(2, len(dates) - 1))):
                invoice = {"party_id": bill["party_id"], "currency": bill["currency"], "amount": rng.randint(1, 500), "recurring_id": bill["id"]}
                if index == 0:
                    invoice.update(due_on=due + timedelta(rng.randint(-3, 3)))
                    guessed.append((invoice, due))
                else:
                    invoice.update(due_on=due + timedelta(10), replaces=due)
                invoices.append(invoice)
        for number, invoice in enumerate(invoices):
            invoice["number"] = str(number)
            paid_on = invoice["due_on"] + timedelta(rng.randint(-5, 40))
            if paid_on <= self.today and rng.random() < 0.9:
                invoice["paid_on"] = paid_on

        self.books.invoices = add_all("/invoices", invoices)
        for invoice, due in guessed:
            invoice["replaces"] = due
        for invoice in invoices:
            if "paid_on" in invoice:
                self.books.payments[invoice["id"]].append({"amount": invoice["amount"], "paid_on": invoice["paid_on"]})

    def pay(self, invoices, earliest, latest):
        """Pays a part of each invoice, or else the rest of it."""
        requests = []
        for invoice in invoices:
            unpaid = self.books.unpaid(invoice)
            part = rng.randint(1, int(unpaid / CENT)) * CENT
            payment = {"amount": rng.choice([part, unpaid]), "paid_on": self.day(earliest, latest)}
            self.books.payments[invoice["id"]].append(payment)
            requests.append(("POST", f"/invoices/{invoice['id']}/payments", payment))
        for (_, _, payment), saved in zip(requests, call_all(requests)):
            payment["id"] = saved["id"]

    def add_movements(self, earliest, latest):
        signs = [(ars, usd) for ars in [-1, 0, 1] for usd in [-1, 0, 1] if ars or usd]
        self.books.movements |= add_all("/cash/movements", [
            {"day": self.day(earliest, latest), "note": "Moved", "ars": ars * amount_in("ars"), "usd": usd * amount_in("usd")}
            for ars, usd in signs * 20 * SCALE
        ])

    def count(self, day):
        self.books.counts[day] = cash(1_300_000_000 * SCALE + amount_in("ars"), 200_000 * SCALE + amount_in("usd"))
        call("PUT", f"/cash/counts/{day}", self.books.counts[day])

    def enter_books(self):
        self.add_parties()
        self.add_bills()
        self.add_invoices()
        for _ in range(2):
            self.pay(some_of(self.books.open_invoices(), 0.15), -20, 0)
        self.add_movements(-20, 0)
        for day in [self.today - timedelta(15), self.today - timedelta(10), self.today]:
            self.count(day)

    def change_all(self, path, changes):
        """Each change is a row and its new fields."""
        call_all([("PATCH", f"{path}/{row['id']}", fields) for row, fields in changes])
        for row, fields in changes:
            row.update(fields)

    def delete_all(self, path, table, rows):
        call_all([("DELETE", f"{path}/{row['id']}") for row in rows])
        for row in rows:
            del table[row["id"]]

    def correct_invoices(self):
        books = self.books
        mistaken = some_of([(own, payment) for own in books.payments.values() for payment in own if "id" in payment], 0.2)
        call_all([("DELETE", f"/payments/{payment['id']}") for _, payment in mistaken])
        for own, payment in mistaken:
            own.remove(payment)

        self.change_all("/invoices", [
            (invoice, rng.choice([
                {"due_on": self.day(-60, 100)},
                {"number": f"{invoice['number']} bis"},
                {"amount": invoice["amount"] + amount_in(invoice["currency"])},
                {"amount": invoice["amount"] - books.unpaid(invoice)},  # The rest is written off.
            ]))
            for invoice in some_of(books.invoices.values(), 0.1)
        ])
        never_paid = [invoice for invoice in books.invoices.values() if not books.payments[invoice["id"]]]
        self.delete_all("/invoices", books.invoices, some_of(never_paid, 0.05))

    def correct_bills(self):
        changes = [
            (bill, rng.choice([
                {"amount": amount_in(bill["currency"])},
                {"raises": self.raises_for(bill)},
                {"ends_on": max(bill["first_due_on"], self.day(-10, 80))},
                {"ends_on": None},
            ]))
            for bill in some_of(self.books.bills.values(), 0.3)
        ]
        for bill, fields in changes:
            if "ends_on" in fields and (clash := self.books.first_clash(bill, fields)):
                refusal = call("PATCH", f"/recurring/{bill['id']}", fields, status=409)["error"]
                assert f"{clash[0]} is near invoice {clash[1]}," in refusal, (refusal, clash)
                fields["is_additional"] = True
        assert any("is_additional" in fields for _, fields in changes), "some new ends should be refused"
        self.change_all("/recurring", changes)
        invoiced = {invoice.get("recurring_id") for invoice in self.books.invoices.values()}
        never_invoiced = [bill for bill in self.books.bills.values() if bill["id"] not in invoiced]
        self.delete_all("/recurring", self.books.bills, some_of(never_invoiced, 0.3))

    def move_bill(self, bill, fields):
        """Returns the field or the code that it's refused for, or else "moved"."""
        path, first, end = f"/recurring/{bill['id']}", *({**bill, **fields}.get(name) for name in ["first_due_on", "ends_on"])
        if end and end < first:
            expect_equal("the field", call("PATCH", path, fields, status=400)["field"], "ends_on")
            return "ends_on"
        nearby = None if fields["is_additional"] else self.books.first_clash(bill, fields)
        for code, clash in [("period_invoiced", self.books.first_doubled(bill, fields)), ("invoice_nearby", nearby)]:
            if clash:
                refusal = call("PATCH", path, fields, status=409)
                assert refusal["code"] == code and re.search(f"{clash[0]} is .* invoice {clash[1]},", refusal["error"]), (refusal, clash)
                return code
        if not fields["is_correction"] and (dropped := self.books.first_dropped(bill, fields)):
            refusal = call("PATCH", path, fields, status=409)
            assert refusal["code"] == "due_date_dropped" and str(dropped) in refusal["error"], (refusal, dropped)
            return "due_date_dropped"
        call("PATCH", path, fields)
        bill.update(fields)
        return "moved"

    def move_bills(self):
        """Some bills are moved several times, or get a new end after a move."""
        outcomes = Counter()
        for bill in rng.choices(some_of(self.books.bills.values(), 0.3), k=600 * SCALE):
            first = rng.choice([self.day(-60, 130), *model.due_dates(bill, self.day(60, 60))[1:2]])
            move, end = {"first_due_on": first}, {"ends_on": rng.choice([None, first + timedelta(rng.randint(0, 40))])}
            flags = {flag: rng.random() < 0.3 for flag in ["is_additional", "is_correction"]}
            outcomes[self.move_bill(bill, rng.choice([move, move, move | end, end]) | flags)] += 1
        print(f"moves: {dict(outcomes)}")
        assert len(outcomes) == 5, "some moves should be accepted, and some refused in each way"

    def move_to_edges(self):
        """Has invoices fall on the first and last days of the forecast, and just outside those."""
        habits, last = self.books.habits(self.today), monday_of(self.today) + timedelta(90)
        edges = [self.today - timedelta(1), self.today, last, last + timedelta(1)]
        changes = []
        for invoice, edge in zip(rng.sample(self.books.open_invoices(), 200), edges * 50):
            delay = habits[invoice["party_id"]]["days_late"] if self.books.is_for_customer(invoice) else 0
            changes.append((invoice, {"due_on": edge - timedelta(delay)}))
        self.change_all("/invoices", changes)

    def correct_books(self):
        self.correct_invoices()
        self.correct_bills()
        self.move_bills()
        self.delete_all("/cash/movements", self.books.movements, some_of(self.books.movements.values(), 0.2))
        call("DELETE", f"/cash/counts/{self.today}")
        del self.books.counts[self.today]
        self.count(self.today - timedelta(10))
        self.move_to_edges()

    def record_week(self, monday):
        """Enters what happened in a past week, and on the days to either side of it."""
        earliest = (monday - self.today).days - 1
        self.books.invoices |= add_all("/invoices", [
            {
                "party_id": self.books.bills[item["recurring_id"]]["party_id"], "number": f"Sale {number}", "replaces": item["due_on"],
                **{field: item[field] for field in ["recurring_id", "currency", "amount", "due_on"]},
            }
            for number, item in enumerate(some_of(self.books.unbilled(self.day(14, 14)), 0.3))
        ])
        self.pay(some_of(self.books.open_invoices(), 0.6), earliest, earliest + 8)
        self.pay(some_of(self.books.open_invoices(), 0.2), earliest, earliest)
        self.add_movements(earliest, earliest + 8)
        self.count(monday + timedelta(7))


def add_scenarios(today):
    """These are as many scenarios and rates as are allowed."""
    scenarios = add_all("/scenarios", [
        {"name": f"Path {n}", "rates": [{"starts_on": today + timedelta(i), "rate": Fraction("100.25") + n * i * 2} for i in range(400)]}
        for n in range(50)
    ])
    return [scenarios[id] for id in sorted(scenarios)]


# ## Letting a week pass

def age_by_a_week(books, scenario):
    """The built server's clock can't be moved on, so this moves the snapshot and the cash records
    back. It returns the model's version of that snapshot: a forecast, and a scenario's exchanges."""
    week = timedelta(7)
    snapshot = run_sql("select forecast from snapshot order by monday desc limit 1")
    saved = books.forecast(date.fromisoformat(json.loads(snapshot)["saved_on"]))
    exchanges = next(model.outlooks(saved, [scenario]))["exchanges"]

    saved["today"] -= week
    for row in [*saved["recorded"], *saved["expected"], *exchanges, *books.movements.values()]:
        row["day"] -= week
    for payment in (payment for own in books.payments.values() for payment in own):
        payment["paid_on"] -= week
    books.counts = {day - week: counted for day, counted in books.counts.items()}

    aged = re.sub(r'("day": "|"saved_on": ")([\d-]+)', lambda found: f"{found[1]}{date.fromisoformat(found[2]) - week}", snapshot)
    run_sql(f"""
        insert into snapshot values ('{monday_of(saved["today"])}', $${aged}$$)
          on conflict (monday) do update set forecast = excluded.forecast;
        update payment set paid_on = paid_on - 7;
        update movement set day = day - 7;
        -- This takes two steps, so that no count lands on one that hasn't moved yet.
        update cash_count set day = day + 100000;
        update cash_count set day = day - 100007;
    """)
    return saved, exchanges


# ## Comparing

def expect_equal(what, shown, wanted):
    assert shown == wanted, f"{what}: the server has {shown}, and the model has {wanted}"


def expect_same_rows(what, shown, wanted):
    """Compares two lists in any order, without their labels."""
    def key(value):
        if not isinstance(value, dict):
            return value
        return tuple((name, key(value[name])) for name in sorted(value) if name != "label")

    shown, wanted = Counter(map(key, shown)), Counter(map(key, wanted))
    assert wanted, f"the books have no {what} to compare"
    expect_equal(what, list(shown - wanted)[:3], list(wanted - shown)[:3])


def check_bills(books):
    pages = [call("GET", "/recurring?limit=200")]
    while after := pages[-1].get("next"):
        pages.append(call("GET", f"/recurring?limit=200&after={after}"))
    shown = [bill for page in pages for bill in page["items"]]
    for seen, id in zip(shown, sorted(books.bills), strict=True):
        bill = books.bills[id]
        for field in ["id", "party_id", "title", "currency", "amount", "repeats", "first_due_on", "ends_on"]:
            expect_equal(f"{field} of bill {id}", seen.get(field), bill.get(field))
        expect_equal(f"raises of bill {id}", seen["raises"], sorted(bill.get("raises", []), key=lambda change: change["starts_on"]))


def check_forecast(books, scenarios):
    habits, on_hand, shown = timed("GET", "/habits"), timed("GET", "/cash"), timed("GET", "/forecast")
    if call("GET", "/habits") != habits:  # Midnight has passed.
        habits, shown = call("GET", "/habits"), call("GET", "/forecast")
    wanted = books.forecast(shown["today"])
    expect_same_rows("habits", habits["customers"], [
        {"party_id": id, "name": books.parties[id]["name"], "habit": habit} for id, habit in books.habits(shown["today"]).items()
    ])
    expect_equal("GET /cash", on_hand, wanted["cash"])
    expect_equal("cash", shown["cash"], wanted["cash"])
    for rows in ["recorded", "expected", "overdue"]:
        expect_same_rows(rows, shown[rows], wanted[rows])
    expect_equal("unbilled", shown["unbilled"], wanted["unbilled"])
    expect_equal("weeks", shown["weeks"], wanted["weeks"])
    for seen, outlook in zip(shown["scenarios"], model.outlooks(wanted, scenarios), strict=True):
        for field in outlook:
            expect_equal(f"{field} of {outlook['name']}", seen[field], outlook[field])

    certain = model.outlooks(books.forecast(shown["today"], is_invoiced_only=True), scenarios)
    for seen, outlook in zip(shown["scenarios"], certain, strict=True):
        expect_equal(f"shortfall_invoiced_only of {outlook['name']}", seen["shortfall_invoiced_only"], outlook["shortfall"])
    assert any(seen["shortfall_invoiced_only"] != seen["shortfall"] for seen in shown["scenarios"]), "the sales should matter"

    through = shown["today"] + timedelta(365)
    expect_equal("a year's billing", timed("GET", f"/unbilled?through={through}")["items"], books.unbilled(through))

    short = sum(seen["shortfall"] is not None for seen in shown["scenarios"])
    print(f"{len(shown['expected'])} expected flows, and a shortfall in {short} scenarios")
    assert 0 < short < len(scenarios), "some scenarios should run out of cash, and some not"


def check_review(keeper, scenario):
    saved, exchanges = age_by_a_week(keeper.books, scenario)
    keeper.record_week(monday_of(saved["today"]))
    for query, planned in [("", []), (f"&scenario_id={scenario['id']}", exchanges)]:
        shown = timed("GET", f"/forecast/review?week={saved['today']}{query}")
        wanted = model.review(keeper.books, saved, planned)
        expect_same_rows("causes", shown["causes"], wanted.pop("causes"))
        for field in wanted:
            expect_equal(f"the review's {field}", shown[field], wanted[field])

    reasons = Counter(cause["reason"] for cause in shown["causes"])
    print(f"causes: {dict(reasons)}")
    assert len(reasons) == 9, "the week should have a cause for every reason"


def check_summary(books, scenario):
    figures = timed("POST", "/summaries", {"scenario_id": scenario["id"], "note": "ñ" * 5000})["figures"]
    wanted = books.forecast(figures["as_of"])
    outlook = next(model.outlooks(wanted, [scenario]))
    expect_equal("the summary", figures, {
        "as_of": wanted["today"], "cash": wanted["cash"], "shortfall": outlook["shortfall"],
        "weeks": [{field: week[field] for field in ["starts_on", "opening", "closing"]} for week in outlook["weeks"]],
    })


def check_refusals(books, scenarios):
    call("POST", "/scenarios", {"name": "One too many", "rates": scenarios[0]["rates"]}, status=409)

    # These are as far from the first due date as can be.
    weekly = next(bill for bill in books.bills.values() if bill["repeats"] == "weekly")
    weekly["ends_on"] = date(2099, 12, 24)
    call("PATCH", f"/recurring/{weekly['id']}", {"ends_on": weekly["ends_on"], "is_additional": True})
    stray = {"party_id": weekly["party_id"], "recurring_id": weekly["id"], "number": "stray", "currency": "ars", "amount": 1}
    for due_on in ["2000-01-01", "2099-12-31"]:
        assert timed("POST", "/invoices", {**stray, "due_on": due_on}, status=400)["field"] == "replaces"


def main():
    books = model.Books()
    books.counts[date(2000, 1, 1)] = cash()
    call("PUT", "/cash/counts/2000-01-01", cash())
    keeper = Bookkeeper(books, call("GET", "/forecast")["today"])
    keeper.enter_books()
    print(f"{len(books.invoices)} invoices and {len(books.bills)} recurring bills")
    scenarios = add_scenarios(keeper.today)
    check_refusals(books, scenarios)
    check_forecast(books, scenarios)
    keeper.correct_books()
    check_bills(books)
    check_forecast(books, scenarios)

    timed("GET", "/scenarios")
    timed("GET", "/invoices?is_open=true")
    check_summary(books, scenarios[-1])
    timed("POST", "/forecast/snapshot")
    if shutil.which("psql"):
        check_review(keeper, scenarios[-1])
    else:
        report_skipped("the forecasts were right, but the review needs psql")


with running():
    main()
