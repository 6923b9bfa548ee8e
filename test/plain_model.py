"""The books and their forecast, worked out plainly from README.md and NOTES.md for large_books.py.
Rows are kept as they were sent, and answers have the form of the server's JSON, without labels."""
import calendar
from collections import defaultdict
from datetime import date, timedelta
from fractions import Fraction
from itertools import count, takewhile
from math import ceil, floor
from statistics import median_high

CURRENCIES = ["ars", "usd"]
COLUMNS = ["receipts", "bills", "payroll", "exchange", "other"]
COLUMN_OF_KIND = {"customer": "receipts", "supplier": "bills", "payroll": "payroll"}
PERIOD_WEEKS = {"weekly": 1, "every_two_weeks": 2}
PERIOD_MONTHS = {"monthly": 1, "quarterly": 3, "twice_a_year": 6, "yearly": 12}
CENT = Fraction(1, 100)


def cash(ars=0, usd=0):
    return {"ars": ars, "usd": usd}


def total(amounts):
    amounts = list(amounts)
    return {currency: sum(amount[currency] for amount in amounts) for currency in CURRENCIES}


def less(a, b):
    return {currency: a[currency] - b[currency] for currency in CURRENCIES}


def net(flows):
    return total(flow["amount"] for flow in flows)


def between(flows, first, end):
    return [flow for flow in flows if first <= flow["day"] < end]


def monday_of(day):
    return day - timedelta(day.weekday())


def due_date(bill, index):
    first, repeats = bill["first_due_on"], bill["repeats"]
    if repeats in PERIOD_WEEKS:
        return first + timedelta(weeks=index * PERIOD_WEEKS[repeats])
    year, month = divmod(first.year * 12 + first.month - 1 + index * PERIOD_MONTHS[repeats], 12)
    return date(year, month + 1, min(first.day, calendar.monthrange(year, month + 1)[1]))


def due_dates(bill, last):
    last = min(last, bill.get("ends_on") or last)
    return list(takewhile(lambda due: due <= last, (due_date(bill, index) for index in count())))


def is_same_period(repeats, a, b):
    half = {"weekly": 3, "every_two_weeks": 7, "monthly": 15, "quarterly": 46, "twice_a_year": 92, "yearly": 183}

    def on_calendar(day):
        return monday_of(day) if repeats in PERIOD_WEEKS else (day.year, ceil(day.month / PERIOD_MONTHS[repeats]))

    return abs((a - b).days) <= half[repeats] or on_calendar(a) == on_calendar(b)


def amount_on(bill, due):
    amounts = {date.min: bill["amount"], **{change["starts_on"]: change["amount"] for change in bill.get("raises", [])}}
    return amounts[max(start for start in amounts if start <= due)]


def source_of(invoice):
    if "recurring_id" in invoice:
        return {"type": "recurring", "id": invoice["recurring_id"], "due_on": invoice["replaces"]}
    return {"type": "invoice", "id": invoice["id"]}


def week_of(monday, opening, flows):
    inside = between(flows, monday, monday + timedelta(7))
    columns = {column: net(flow for flow in inside if flow["category"] == column) for column in COLUMNS}
    return {"starts_on": monday, "opening": opening, **columns, "closing": total([opening, *columns.values()])}


class Books:
    def __init__(self):
        """Each table is keyed by id, except the counts, which are by day."""
        self.parties, self.bills, self.invoices, self.movements, self.counts = {}, {}, {}, {}, {}
        self.payments = defaultdict(list)  # By their invoice's id.

    def is_for_customer(self, row):
        """The row is an invoice or a recurring bill."""
        return self.parties[row["party_id"]]["kind"] == "customer"

    def unpaid(self, invoice):
        return invoice["amount"] - sum(payment["amount"] for payment in self.payments[invoice["id"]])

    def open_invoices(self):
        return [invoice for invoice in self.invoices.values() if self.unpaid(invoice) > 0]

    def first_doubled(self, bill, fields):
        """Returns the first due date that a changed bill would have in the period of an invoice for
        another of its dates, with that invoice's id, or None."""
        own = [(invoice["replaces"], id) for id, invoice in self.invoices.items() if invoice.get("recurring_id") == bill["id"]]
        return min((
            (due, id) for day, id in own for due in due_dates({**bill, **fields}, day + timedelta(400))
            if due != day and is_same_period(bill["repeats"], due, day)
        ), default=None)

    def first_dropped(self, bill, fields):
        """Returns the first old due date with no invoice that a changed bill would have no due date
        in the period of, or None. A bill with no end is followed for a few years."""
        changed = {**bill, **fields}
        invoiced = {invoice["replaces"] for invoice in self.invoices.values() if invoice.get("recurring_id") == bill["id"]}
        last = fields.get("ends_on") or bill.get("ends_on") or changed["first_due_on"] + timedelta(800)
        new_dates = due_dates(changed, last + timedelta(400))
        return next((
            due for due in due_dates(bill, last)
            if due not in invoiced and not any(is_same_period(bill["repeats"], due, new) for new in new_dates)
        ), None)

    def first_clash(self, bill, fields):
        """Returns the first due date that a change adds near an invoice of the bill's party, with
        that invoice's id, or None."""
        others = [
            (invoice.get("replaces") or invoice["due_on"], invoice["id"]) for invoice in self.invoices.values()
            if invoice["party_id"] == bill["party_id"] and invoice.get("recurring_id") != bill["id"]
        ]
        last = max((day for day, _ in others), default=bill["first_due_on"]) + timedelta(3)
        added = set(due_dates({**bill, **fields}, last)) - set(due_dates(bill, last))
        return min(((due, id) for due in added for day, id in others if abs((due - day).days) <= 3), default=None)

    def settlements(self):
        """Yields each invoice that's paid in full, with the day of its last payment."""
        for invoice in self.invoices.values():
            if self.payments[invoice["id"]] and self.unpaid(invoice) == 0:
                yield invoice, max(payment["paid_on"] for payment in self.payments[invoice["id"]])

    def flow(self, row, source, day, amount):
        """The row is an invoice or a recurring bill."""
        kind = self.parties[row["party_id"]]["kind"]
        signed = cash(**{row["currency"]: amount if kind == "customer" else -amount})
        return {"day": day, "category": COLUMN_OF_KIND[kind], "source": source, "amount": signed}

    def habits(self, today):
        lateness = {id: [] for id, party in self.parties.items() if party["kind"] == "customer"}
        for invoice, paid_on in self.settlements():
            if self.is_for_customer(invoice) and (today - paid_on).days <= 365:
                lateness[invoice["party_id"]].append(max(0, (paid_on - invoice["due_on"]).days))
        typical = median_high(days for history in lateness.values() for days in history)
        return {
            id: {"days_late": median_high(history), "basis": "own_history", "invoices_paid": len(history)}
            if len(history) >= 3
            else {"days_late": typical, "basis": "company_typical", "invoices_paid": len(history)}
            for id, history in lateness.items()
        }

    def recorded(self):
        for invoice in self.invoices.values():
            for payment in self.payments[invoice["id"]]:
                yield self.flow(invoice, source_of(invoice), payment["paid_on"], payment["amount"])
        for movement in self.movements.values():
            flow = {"day": movement["day"], "amount": cash(movement["ars"], movement["usd"])}
            if movement["ars"] * movement["usd"] < 0:
                yield {**flow, "category": "exchange", "source": {"type": "exchange"}}
            else:
                yield {**flow, "category": "other", "source": {"type": "movement", "id": movement["id"]}}

    def cash_at_start_of(self, day):
        counted_on = max(counted_on for counted_on in self.counts if counted_on <= day)
        return total([self.counts[counted_on], net(between(self.recorded(), counted_on, day))])

    def actuals(self, first, last):
        """Returns the opening cash and the flows of some days, including what a count has found."""
        end = last + timedelta(1)
        opening, flows = self.cash_at_start_of(first), between(self.recorded(), first, end)
        found = less(self.cash_at_start_of(end), total([opening, net(flows)]))
        if found != cash():
            flows.append({"day": last, "category": "other", "source": {"type": "cash_count"}, "amount": found})
        return opening, flows

    def uninvoiced(self, last):
        """Returns each due date up to `last` that has no invoice, with its bill."""
        replaced = {(invoice.get("recurring_id"), invoice.get("replaces")) for invoice in self.invoices.values()}
        return [(bill, due) for bill in self.bills.values() for due in due_dates(bill, last) if (bill["id"], due) not in replaced]

    def unbilled(self, through):
        return sorted((
            {
                "recurring_id": sale["id"], "customer": self.parties[sale["party_id"]]["name"], "title": sale["title"],
                "due_on": due, "currency": sale["currency"], "amount": amount_on(sale, due),
            }
            for sale, due in self.uninvoiced(through) if self.is_for_customer(sale)
        ), key=lambda item: (item["due_on"], item["recurring_id"]))

    def forecast(self, today, is_invoiced_only=False):
        monday, habits = monday_of(today), self.habits(today)
        last, expected, overdue = monday + timedelta(90), [], []
        history = sum(habit["invoices_paid"] for habit in habits.values())
        for invoice in self.open_invoices():
            if self.is_for_customer(invoice):
                day = invoice["due_on"] + timedelta(habits[invoice["party_id"]]["days_late"])
                if day < today or (invoice["due_on"] < today and history < 3):
                    day = None
            else:
                day = max(invoice["due_on"], today)
            if day and day <= last:
                expected.append(self.flow(invoice, source_of(invoice), day, self.unpaid(invoice)))
            if self.is_for_customer(invoice) and invoice["due_on"] < today:
                overdue.append({
                    **{field: invoice[field] for field in ["number", "currency", "due_on"]},
                    "invoice_id": invoice["id"], "customer": self.parties[invoice["party_id"]]["name"],
                    "unpaid": self.unpaid(invoice), "expected_on": day,
                })

        for bill, due in self.uninvoiced(last):
            day = max(due, today)
            if self.is_for_customer(bill):
                day = due + timedelta(habits[bill["party_id"]]["days_late"])
                if is_invoiced_only or due < today or day > last:
                    continue
            expected.append(self.flow(bill, {"type": "recurring", "id": bill["id"], "due_on": due}, day, amount_on(bill, due)))

        opening, recorded = self.actuals(monday, today)
        weeks = []
        for index in range(13):
            weeks.append(week_of(monday + timedelta(weeks=index), opening, recorded + expected))
            opening = weeks[-1]["closing"]
        on_hand = self.cash_at_start_of(today + timedelta(1))
        return {
            "today": today, "cash": on_hand, "weeks": weeks, "recorded": recorded, "expected": expected,
            "overdue": overdue, "unbilled": self.unbilled(today - timedelta(1)),
            "part_payments": [
                (invoice["id"], payment) for invoice in self.open_invoices() for payment in self.payments[invoice["id"]]
                if monday <= payment["paid_on"] <= today
            ],
        }


def outlooks(forecast, scenarios):
    """Yields the forecast under each scenario."""
    today = forecast["today"]
    by_day = {today + timedelta(offset): [] for offset in range(91 - today.weekday())}
    for flow in forecast["expected"]:
        by_day[flow["day"]].append(flow)
    by_day = {day: net(flows) for day, flows in by_day.items()}

    for scenario in scenarios:
        held, opening = forecast["cash"], forecast["weeks"][0]["opening"]
        shortfall, exchanges, weeks = None, [], []
        for day, moved in by_day.items():
            rate = [point["rate"] for point in scenario["rates"] if point["starts_on"] <= day][-1]
            held = total([held, moved])
            needed = ceil(max(-held["ars"], 0) / rate / CENT) * CENT
            bought = -held["usd"] if held["usd"] < 0 else -min(held["usd"], needed)
            if bought:
                trade = cash(floor(-bought * rate / CENT) * CENT, bought)
                exchanges.append({"day": day, "rate": rate, "amount": trade})
                held = total([held, trade])
            if held["ars"] < 0 and not shortfall:
                shortfall = {"day": day, "week": len(weeks) + 1, "missing_ars": -held["ars"]}
            if day.weekday() == 6:
                week = forecast["weeks"][len(weeks)]
                traded = total([week["exchange"], net(between(exchanges, week["starts_on"], day + timedelta(1)))])
                weeks.append({**week, "opening": opening, "exchange": traded, "closing": held})
                opening = held
        yield {"id": scenario["id"], "name": scenario["name"], "shortfall": shortfall, "exchanges": exchanges, "weeks": weeks}


def key_of(source):
    return source["type"], source.get("id"), source.get("due_on")


def rate_of(flows):
    trades = [flow["amount"] for flow in flows if flow["category"] == "exchange"]
    pesos, dollars = (sum(abs(trade[currency]) for trade in trades) for currency in CURRENCIES)
    return round(Fraction(pesos) / dollars, 4) if trades else None


def review(books, saved, exchanges):
    """Sets a saved forecast, with a scenario's exchanges if any, beside the books as they are now."""
    monday = monday_of(saved["today"])
    end, predicted = monday + timedelta(7), saved["recorded"] + saved["expected"]
    predicted += [{**exchange, "category": "exchange", "source": {"type": "exchange"}} for exchange in exchanges]
    opening, happened = books.actuals(monday, end - timedelta(1))

    later = {key_of(flow["source"]) for flow in predicted if flow["day"] >= end}
    overdue = {key_of(source_of(books.invoices[late["invoice_id"]])) for late in saved["overdue"]}
    overdue |= {("recurring", item["recurring_id"], item["due_on"]) for item in saved["unbilled"]}

    # For the reasons, a part that was paid before the forecast was saved counts as the week before's.
    parts = [(books.invoices[id], payment) for id, payment in saved["part_payments"]]
    settled = {
        key_of(source_of(invoice)) for invoice, _ in books.settlements()
        if all(payment["paid_on"] < monday or any(payment is part for _, part in parts) for payment in books.payments[invoice["id"]])
    }
    part_flows = defaultdict(list)
    for invoice, part in parts:
        part_flows[key_of(source_of(invoice))].append(books.flow(invoice, source_of(invoice), part["paid_on"], part["amount"]))

    def reason_for(key, planned, moved):
        if key[0] in ["exchange", "cash_count"]:
            return f"{key[0]}_differed"
        planned, moved = list(planned), list(moved)
        for flow in part_flows[key]:
            planned.remove(flow)
            moved.remove(flow)
        if planned and moved:
            return "different_amount"
        if moved:
            return "earlier_than_forecast" if key in later else "overdue_collected" if key in overdue else "not_in_forecast"
        if key in settled:
            return "settled_before_the_week"
        return "not_received" if planned[0]["category"] == "receipts" else "not_paid"

    by_source, causes = defaultdict(lambda: ([], [])), []
    for side, flows in enumerate([between(predicted, monday, end), happened]):
        for flow in flows:
            by_source[key_of(flow["source"])][side].append(flow)
    for key, (planned, moved) in by_source.items():
        if net(planned) != net(moved):
            rates = {"forecast_rate": rate_of(planned), "actual_rate": rate_of(moved)}
            causes.append({
                "reason": reason_for(key, planned, moved), "source": (planned + moved)[0]["source"],
                "forecast": net(planned), "actual": net(moved), "difference": less(net(moved), net(planned)),
                **{name: rate for name, rate in rates.items() if rate is not None},
            })

    forecast, actual = week_of(monday, saved["weeks"][0]["opening"], predicted), week_of(monday, opening, happened)
    return {
        "saved_on": saved["today"], "forecast": forecast, "actual": actual, "causes": causes,
        "miss": less(actual["closing"], forecast["closing"]), "opening_difference": less(opening, forecast["opening"]),
    }
