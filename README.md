# Thirteen Weeks of Cash

An HTTP service on Postgres for one company that earns pesos and owes dollars. It forecasts thirteen weeks of cash in both currencies from how late customers really pay. Under each exchange rate scenario, it says when dollars must be bought and when cash runs out. It also explains why last week's forecast missed, and publishes summaries for investors.

## Running it

Build it with `stet build`, and give it an empty database on Postgres 14 or later. It listens on `HOST` and `PORT`, which are 127.0.0.1 and 8080 by default. `ADMIN_TOKEN` signs in as the first founder.

    export ADMIN_TOKEN=$(openssl rand -hex 16)
    DATABASE_URL=postgres://user:password@localhost/cash tmp/main &

Then enter some books and a scenario, and ask for the forecast:

    api() { curl -s -X "$1" "127.0.0.1:8080$2" -H "Authorization: Bearer $ADMIN_TOKEN" ${3:+--json "$3"}; echo; }
    today=$(TZ=America/Argentina/Buenos_Aires date +%F)
    api PUT /cash/counts/$today '{"ars": 3000000, "usd": 500}'
    api POST /parties '{"name": "Acme", "kind": "customer"}'
    api POST /parties '{"name": "Cloud Inc", "kind": "supplier"}'
    api POST /invoices '{"party_id": 1, "number": "A-1", "currency": "ars", "amount": 400000, "due_on": "'$today'"}'
    api POST /recurring '{"party_id": 2, "title": "hosting", "currency": "usd", "amount": 1000, "repeats": "monthly", "first_due_on": "'$today'"}'
    api POST /scenarios '{"name": "steady", "rates": [{"starts_on": "'$today'", "rate": 1500}]}'
    api GET /forecast

Its scenario buys 500 dollars today and 1,000 each month after, and is 350,000 pesos short in two months.

## Routes

A field with `?` is optional. Amounts have up to two decimals and are under a trillion. Lists other than scenarios take `limit` and `after`. A write that's repeated with the same `Idempotency-Key` header is done once.

| Bookkeepers and founders | |
|-|-|
| `GET, POST /parties`, `PATCH /parties/:id` | `name`, and a `kind` of `customer`, `supplier` or `payroll`. Only the name can be changed |
| `GET, POST /invoices` | `party_id`, `number`, `currency` (`ars` or `usd`), `amount`, `due_on`, and `paid_on?` if it's paid in full. For a party with recurring bills, add `recurring_id` and `replaces?`, or else `"is_one_off": true`. The list takes `party_id?` and `is_open?` |
| `GET, PATCH, DELETE /invoices/:id` | `number?`, `amount?`, `due_on?` |
| `GET, POST /invoices/:id/payments`, `DELETE /payments/:id` | `amount`, `paid_on` |
| `GET, POST /recurring` | A bill or a payroll: `party_id`, `title`, `currency`, `amount`, `first_due_on`, `ends_on?` and `repeats` (`weekly`, `every_two_weeks`, `monthly`, `quarterly`, `twice_a_year` or `yearly`) |
| `PATCH, DELETE /recurring/:id` | `title?`, `amount?`, `ends_on?` |
| `GET /cash/counts`, `PUT, DELETE /cash/counts/:day` | The `ars` and `usd` held at the **start** of that day |
| `GET, POST /cash/movements`, `DELETE /cash/movements/:id` | Money that moved with no invoice: `day`, `note`, `ars?`, `usd?`. What goes out is negative, so buying dollars is negative `ars` with positive `usd` |
| `GET /cash`, `GET /habits` | Cash on hand now, and each customer's usual lateness |

| Founders | |
|-|-|
| `GET, POST /accounts` | `name`, and a `role` of `founder`, `bookkeeper` or `investor` |
| `POST, DELETE /accounts/:id/token` | Issues or revokes the account's bearer token |
| `GET, POST /scenarios`, `PUT, DELETE /scenarios/:id` | `name`, and `rates`, each with a `starts_on` and a `rate` in pesos per dollar |
| `GET /forecast` | `cash`, `weeks`, the `recorded` and `expected` flows behind them, `overdue` invoices, and `scenarios`, each with its `shortfall`, `exchanges` and own `weeks` |
| `GET /forecast/review` | Last week's `forecast` beside its `actual`, with the `miss` and its `causes`. It takes `week?` (any day in it), and `scenario_id?` to compare with that scenario's exchanges |
| `POST /forecast/snapshot` | Saves today's forecast as the one that this week will be reviewed against |
| `POST /summaries`, `DELETE /summaries/:id` | Publishes one scenario's totals (`scenario_id`, `note?`), or withdraws them |

Everyone who's signed in can `GET /summaries` and `GET /summaries/:id`, and investors can do nothing else. `GET /healthz` is public.

## How it forecasts

- **Weeks** run from Monday to Sunday in Buenos Aires, and the first is the current one.
- **Cash on hand** is the latest count, plus the payments and movements recorded for that day or later.
- **A receipt** is expected on its due date plus its customer's usual lateness. That's the median over the invoices that they finished paying in the last 365 days. With fewer than three, it's the median over all customers' invoices. Once that day has passed, the invoice is in no balance until it's paid.
- **What we owe** is expected on its due date, or today if that has passed.
- **A recurring bill** is an estimate for each due date, until an invoice `replaces` that date. A payroll run is entered as an invoice in the same way.
  - An invoice with a `recurring_id` and no `replaces` takes the bill's nearest due date only if that's at most three days before or after its own `due_on`, however often the bill repeats.
  - Otherwise it gets 400 on `replaces`, with the nearest due date in the message, and nothing is saved. Send `replaces`, which works whatever the invoice's own due date is. If it's for none of the bill's dates, send `is_one_off` instead of `recurring_id`.
  - **An invoice that falls due near another period's date needs `replaces`.** If rent is due on the 15th and January's invoice is due on February 14, it's otherwise taken for February's.
  - A saved invoice keeps the date that it replaces, even when its `due_on` is corrected. To change that date, delete its payments and the invoice, and enter them again.
- **A scenario** goes day by day. It buys dollars on the day that they're missing, and sells them if pesos are missing. The shortfall is the first day that ends with both together not being enough. The top-level `weeks` has no planned exchanges, so its dollars may be negative.

## What's checked

Proved for all inputs, whenever an answer is given:
- There are thirteen weeks, and each opens with exactly the last one's closing in each currency, with or without a scenario. A row adds up, and moves by just those of the table's flows that are dated in its week.
- A recurring bill has no estimate for a due date that has an invoice, and has one for each of its other due dates. An unpaid debt of ours is always given a day, for all that's unpaid.
- The due date that's chosen for a recurring bill's new invoice is the one that it names, or if it names none, is within three days of its own.
- Cash on hand comes from a count and recorded flows alone. Unpaid money is never dated in the past, and a receipt that has missed its usual day gets no date.
- A receipt is shifted by exactly its customer's lateness, which is the median of a history of three or more, and otherwise the typical delay.
- A planned exchange buys just the missing dollars, creates no money, and loses less than a centavo. The shortfall is the first day of the thirteen weeks that can't be paid for, and there's none only if every day can be.
- A review's causes, with its opening difference, add up exactly to its miss.

Only tested:
- All that feeds those rules: the SQL, sorting payments into each customer's history and the company's, the calendar of due dates, and gathering flows into a forecast. test/large_books.py compares the built server with a separate model.
- That the date chosen for an invoice is one of its bill's, and is saved and kept. That an invoice within three days of a free date is accepted, and that a refused one changes nothing.
- That a scenario's weekly table agrees with its daily plan, a shortfall's amount, and which reason a cause is given.
- That answers are given at all. Sums too large to hold get 422.
- Roles, retries, simultaneous writes, and what a summary shows.

Checked by the database at each write: an invoice isn't overpaid, a due date is replaced at most once, and a summary never changes.

Books with 48,000 invoices, 4,000 recurring bills and 50 scenarios are forecast in about a second, in under 100 MB.
