# Thirteen Weeks of Cash

This is an HTTP service on Postgres for one company that earns pesos and owes dollars. A bookkeeper enters its invoices, recurring bills and cash, and the founders enter paths that the exchange rate might take. The service forecasts thirteen weeks of cash in both currencies, from how late customers really pay. For each path, it says when dollars must be bought and when cash runs out. It also explains why last week's forecast missed, and publishes summaries for investors.

## Making a forecast

Build the server, and start it on a new development database, which is kept in data/. `ADMIN_TOKEN` signs in as the first founder.

    stet build
    export ADMIN_TOKEN=$(openssl rand -hex 16)
    kit/bin/with-database tmp/main &
    curl -s --retry 30 --retry-delay 1 --retry-connrefused 127.0.0.1:8080/healthz

Then enter the cash on hand, a customer's invoice, a monthly bill in dollars and a scenario, and ask for the forecast.

    api() { curl -s -X "$1" "127.0.0.1:8080$2" -H "Authorization: Bearer $ADMIN_TOKEN" ${3:+--json "$3"}; echo; }
    today=$(TZ=America/Argentina/Buenos_Aires date +%F)
    api PUT /cash/counts/$today '{"ars": 3000000, "usd": 500}'
    api POST /parties '{"name": "Acme", "kind": "customer"}'
    api POST /parties '{"name": "Cloud Inc", "kind": "supplier"}'
    api POST /invoices '{"party_id": 1, "number": "A-1", "currency": "ars", "amount": 400000, "due_on": "'$today'"}'
    api POST /recurring '{"party_id": 2, "title": "hosting", "currency": "usd", "amount": 1000, "repeats": "monthly", "first_due_on": "'$today'"}'
    api POST /scenarios '{"name": "steady", "rates": [{"starts_on": "'$today'", "rate": 1500}]}'
    api GET /forecast

Look under `scenarios` in the reply. Its `exchanges` buy 500 dollars today and 1,000 each month after, and its `shortfall` says that we're 350,000 pesos short in two months.

For real use, set `DATABASE_URL` to an empty database on Postgres 14 or later, and run tmp/main by itself. `HOST` and `PORT` say where it listens.

## How the forecast works

- **Weeks** run from Monday to Sunday in Buenos Aires, and the first is the current one.
- **Cash on hand** is the latest count, plus the payments and movements recorded for that day or later. If a count disagrees with the records, the count wins.
- **What we owe** is expected on its due date, or today if that has passed.
- **A customer's invoice** is expected on its due date plus that customer's usual lateness. That's the median over the invoices that they finished paying in the last 365 days. If they have fewer than three, it's the median over all customers' invoices.
- **A past-due invoice** of a customer is listed in `overdue`. It's in no balance while its usual day is in the past, or while all customers together have fewer than three invoices of history. Its `expected_on` is then null.
- **A recurring bill** or a payroll is an estimate for each due date, until an invoice replaces that date.
- **A sale** is a recurring entry for a customer, and its estimates are shifted by their lateness. A due date that has passed with no invoice is in no balance, and is listed in `unbilled`.
- **A scenario** goes day by day. It buys dollars on the day that they're missing, and sells them if pesos are missing. Its `shortfall` is the first day on which both together aren't enough. Its `shortfall_invoiced_only` is the same without the sales' estimates, so it says how long cash lasts if nothing more is invoiced. The top-level `weeks` has no planned exchanges, so its dollars may be negative.

## What's proved, and what's only tested

The calculations are proved for all inputs, whenever they give an answer. The proofs take the books that were read from the database as correct.

- There are thirteen weeks, and each opens with exactly the last one's closing in each currency, with or without a scenario. Each row adds up, and each column is the total of that week's flows of its kind.
- The forecast's cash comes only from a count and from money that has really moved. `recorded` has each of this week's payments and movements once, and leads from Monday's opening to `cash`.
- `expected` has exactly one flow for each open invoice and each estimate that the rules above put in the thirteen weeks, with the right day, amount and currency, and it has nothing else. So no debt is lost for being late, and no due date is expected both as its estimate and as the invoice that replaces it.
- The forecast's `overdue` and `unbilled` each list just what the rules above say, once.
- Usual lateness is exactly the median described above, and a due date's amount is that of the latest raise that has started.
- A bill's due dates are just the days that are a whole number of periods from its first, up to its end. A new invoice can replace only the one that it names, or else one within three days of its own.
- The searches behind `invoice_nearby`, `period_invoiced` and `due_date_dropped` miss no date up to 2099, make none up, and report the earliest. Any day between two successive due dates is in the period of one of them, and no due date is in another's.
- A scenario's exchanges, weeks and shortfall all come from one daily plan at its own rates, and the shortfall is the first day that the plan can't pay for. An exchange buys just the dollars that are missing, or sells no more than are needed. It creates no money, and loses less than a centavo. `shortfall_invoiced_only` comes from such a plan too, which leaves out just the receipts that have no invoice.
- A review's causes and its opening difference add up exactly to its miss. Each source whose actual amount differs from its forecast has exactly one cause, for that difference.

Everything else is only tested, including these:

- Saving the books, and reading the right rows, once each, for a forecast, a review or a search.
- That an invoice or a bill is accepted or refused when it should be, and that a refusal changes nothing.
- That each bill's own raises are the ones used, and exactly where a period ends if it isn't a month.
- `GET /cash`, `GET /habits` and `GET /unbilled`, and the order of `unbilled`.
- Saving each week's forecast, and the reason and the rates that a review gives each cause.
- That a summary has its scenario's totals, and that an investor's replies depend on nothing else in the books. How long those replies take isn't tested.
- Roles, tokens, retries, simultaneous requests, today's date, the JSON, and that an answer is given at all.
- That books, saved forecasts and summaries from older builds still open. Those books are forecast by today's rules, so with little history their past-due invoices are now in no balance.

The database checks at each write that no invoice is overpaid, that no due date is replaced twice, and that no summary changes.

To run it all, use `stet prove --thorough` and `stet test --thorough --scripts`. The scripts compare the built server with a separate model on large books, and need `psql`. slow/stated_size.sh is run by hand.

## Routes

A field with `?` is optional, and lists other than scenarios and `/unbilled` take `limit` and `after`. A write that's repeated within a day with the same `Idempotency-Key` header is done once, unless it issues a token or is `DELETE /tokens`.

Amounts are under a trillion, and may be numbers or text. **Write no point between thousands.** An amount with over two digits after the point is refused, even `400.000`, and so is a rate under 100, such as `1.500`.

| Bookkeepers and founders | |
|-|-|
| `GET, POST /parties`, `PATCH /parties/:id` | `name`, and a `kind` of `customer`, `supplier` or `payroll`. Only the name can be changed |
| `GET, POST /invoices` | `party_id`, `number`, `currency` (`ars` or `usd`), `amount`, `due_on`, `recurring_id?`, `replaces?`, `is_one_off?`, `is_other_currency?`, and `paid_on?` if it's paid in full. The list takes `party_id?` and `is_open?` |
| `GET, PATCH, DELETE /invoices/:id` | `number?`, `amount?`, `due_on?` |
| `GET, POST /invoices/:id/payments`, `DELETE /payments/:id` | `amount`, `paid_on` |
| `GET, POST /recurring` | `party_id`, `title`, `currency`, `amount`, `raises?`, `first_due_on`, `ends_on?`, `is_additional?` and `repeats` (`weekly`, `every_two_weeks`, `monthly`, `quarterly`, `twice_a_year` or `yearly`) |
| `PATCH, DELETE /recurring/:id` | `title?`, `amount?`, `raises?`, `first_due_on?`, `ends_on?`, `is_additional?`, `is_correction?` |
| `GET /unbilled` | The sales' due dates that have no invoice, by date and then id, up to yesterday or to `through?`, which is at most 365 days ahead |
| `GET /cash/counts`, `PUT, DELETE /cash/counts/:day` | The `ars` and `usd` held at the start of that day |
| `GET, POST /cash/movements`, `DELETE /cash/movements/:id` | Money that moved with no invoice: `day`, `note`, `ars?`, `usd?`. What goes out is negative, so buying dollars is negative `ars` with positive `usd` |
| `GET /cash`, `GET /habits` | Cash on hand now, and each customer's usual lateness |

| Founders | |
|-|-|
| `GET, POST /accounts` | `name`, and a `role` of `founder`, `bookkeeper` or `investor` |
| `POST, DELETE /accounts/:id/token` | Issues or revokes the account's bearer token |
| `DELETE /tokens` | Ends every issued token, including the caller's. Accounts stay, and `ADMIN_TOKEN` still works |
| `GET, POST /scenarios`, `PUT, DELETE /scenarios/:id` | `name`, and `rates`, each with a `starts_on` and a `rate` in pesos per dollar |
| `GET /forecast` | `cash`, `weeks`, the `recorded` and `expected` flows behind them, `overdue`, `unbilled` and `scenarios` |
| `GET /forecast/review` | Last week's review, or that of `week?` (any day in it). It also takes `scenario_id?` |
| `POST /forecast/snapshot` | Saves today's forecast as the one that this week will be reviewed against |
| `POST /summaries`, `DELETE /summaries/:id` | Publishes one scenario's totals (`scenario_id`, `note?`), or withdraws them |

Everyone who's signed in can `GET /summaries` and `GET /summaries/:id`, and investors can do nothing else. `GET /healthz` is public.

## The rules in detail

What's said here of a bill holds for a payroll and a sale too. NOTES.md has the finer points, such as the order of refusals.

### Entering an invoice

A party's invoice numbers are unique, and so are the names of parties of one kind, ignoring case and outer white space.

If its party has recurring bills, an invoice needs either a `recurring_id` or `"is_one_off": true`. With a `recurring_id`, it replaces the due date that `replaces` names, or else the one within three days of its own `due_on`. If there's none, it gets 400 on `replaces`. An invoice in another currency than its bill's gets 400 on `currency`, unless it has `"is_other_currency": true`.

An invoice keeps the date that it replaces, even if its `due_on` is corrected or its bill is moved. To change that date, delete its payments and the invoice, and enter them again.

### Entering, raising and moving a bill

A bill's `first_due_on` is its first date that has no invoice yet, and can't be set to a day over 365 days ago or after its `ends_on`.

Its `raises` are up to 100 of `starts_on` and `amount`, each on its own day. A due date has the amount of the latest raise that starts on or before it, or else the plain `amount`. Sending `raises` replaces the whole list.

To move a bill, send its new `first_due_on`, in the first period that has no invoice. If the rent moves from the 10th to the 20th and January is invoiced, that's February 20. Two dates are in the same period if they're at most half a period apart (15 days for a monthly bill), or in the same calendar week, month, quarter, half-year or year, as the bill repeats.

A bill's due dates can be refused with 409 in three ways.

| Code | Why | What to do |
|-|-|-|
| `invoice_nearby` | A new or changed bill would gain a due date within three days of an invoice of its party, other than its own. | Start the bill after that date, or send `"is_additional": true` if the invoice is for something else. |
| `period_invoiced` | A changed bill would gain a due date in the same period as another that has its invoice. | Move it to a later period. If the date really is the next period's, end the bill and enter a new one. |
| `due_date_dropped` | An old due date with no invoice would have no new one in its period, and isn't after an `ends_on` that's sent. | Enter its invoice, send a later `ends_on`, or send `"is_correction": true` if it isn't owed. |

### Reviewing a week

Each week's forecast is saved automatically. Once the week is over, its review sets that `forecast` beside the `actual`, and splits the `miss` into `causes` and an `opening_difference`, which comes from corrections to earlier weeks. A due date, its invoice and its payments are one source, and each cause gives one of nine reasons for its source.

| Reason | What happened |
|-|-|
| `not_received` | A receipt was expected that week, and none of it came. |
| `not_paid` | We were expected to pay that week, and paid none of it. |
| `settled_before_the_week` | The money didn't move because its invoice turned out to be paid earlier, or the rest of it was written off. |
| `different_amount` | The money moved, but it was more or less than expected. |
| `earlier_than_forecast` | It was expected in a later week. |
| `overdue_collected` | It was overdue or unbilled, and in no balance, but it came. |
| `not_in_forecast` | It moved, and the forecast didn't expect it in any week. |
| `exchange_differed` | Dollars weren't bought or sold as planned. The cause has the mean price of each side's exchanges. |
| `cash_count_differed` | A count found a difference that no record explains. |

### When a founder leaves

Revoking their token isn't enough, since they may have issued others.

1. If they knew `ADMIN_TOKEN`, change it, and restart every copy of the server.
2. Call `DELETE /tokens` with `ADMIN_TOKEN`, and call it again if the answer isn't 204.
3. Issue new tokens to those who stay.

## Known limits

**Cash and amounts**
- A count is for the start of its day. If you enter the bank's balance after today's payments as today's count, those payments are counted twice.
- What this week's counts found is shown as one flow, dated today. If a later count finds the money again, neither difference is shown.
- A client that rewrites `400.000` as `400` before it sends it can't be caught.

**Counting something twice**
- An invoice that's over three days from a bill's new date isn't noticed, and a one-off is accepted even on a bill's own date. Both are then counted on top of the estimate.
- An invoice that falls due near another period's date is taken for that one, unless it has `replaces`. January's rent that's due on February 14 would replace February 15.
- Numbers that only look alike are different. After `0001-00000123`, `1-123` is accepted, and so is the same number with an en dash or an invisible character.

**Changing a bill**
- A move can still lose a payment, since one new date can be in the period of two old ones. Three instalments from January 25 to March 25 become two if they're moved to February 5. Several small moves can also push a debt back a whole period, so look at the forecast afterward.
- If an invoice is deleted after its bill has moved off its date, no estimate comes back. Enter it again as a one-off.
- A bill from February 28 stays on the 28th. To reach the month's end, enter the invoices up to a month that has a 31st, and move the bill to that day.
- Restarting a bill that has ended, by clearing `ends_on` or moving it later, makes every date in between owed. After a break, enter a new bill.

**Lateness**
- Three invoices of history are enough, however small. Three of 10 pesos that were paid 120 days late bring back another customer's million that's 100 days overdue.
- Unpaid invoices don't count toward lateness, and one whose rest is written off counts as paid. So a customer who hardly pays can look prompt.

**Scenarios, reviews and summaries**
- A scenario never buys dollars early, though that might avoid its shortfall if the rate rises. It allows for no spread, tax or exchange control.
- `missing_ars` is what's lacking on the shortfall's first day, and not all that we need. With 10 due tomorrow and 900,000 the day after, it's 10.
- A review with no `scenario_id` has no planned exchanges, so it calls every purchase of dollars a miss.
- A summary counts on the sales' estimates without saying so, and has no `shortfall_invoiced_only`.

**Running it**
- Restoring a backup brings back the tokens that were revoked since it was made, so call `DELETE /tokens` afterward. With 200,000 accounts, and someone still issuing tokens, that call can get 503.
- Books of 52,000 flows work, with names of 200 letters and 50 scenarios. Each open invoice is a flow, and so is each uninvoiced due date up to the forecast's end, and each payment or movement since the last count before the week. At that size a request takes up to five seconds and about 600 MB.
- No entry is refused for making the books larger than that, but the forecast, snapshots, summaries, reviews and `/unbilled` stop at 5 s of CPU time or 1 GiB, with 500 or 507. Sums too large to hold get 422.
- A new bill is checked against 54,000 invoices of its party, or a new name against 54,000 of its kind, in about 50 ms. But over about 20,000 names of 200 accented letters run past the CPU limit.
