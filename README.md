# Thirteen Weeks of Cash

An HTTP service on Postgres for one company that earns pesos and owes dollars. It forecasts thirteen weeks of cash in both currencies from how late customers really pay. Under each exchange rate scenario, it says when dollars must be bought and when cash runs out. It also explains why last week's forecast missed, and publishes summaries for investors.

## Running it

Build it with `stet build`, and give it an empty database on Postgres 14 or later. It listens on `HOST` and `PORT`, which are 127.0.0.1 and 8080 by default. `ADMIN_TOKEN` signs in as the first founder.

    export ADMIN_TOKEN=$(openssl rand -hex 16)
    DATABASE_URL=postgres://user:password@localhost/cash tmp/main &

Then enter some books and a scenario, and ask for the forecast:

    api() { curl -s -X "$1" "127.0.0.1:8080$2" -H "Authorization: Bearer $ADMIN_TOKEN" ${3:+--json "$3"}; echo; }
    today=$(TZ=America/Argentina/Buenos_Aires date +%F)
    api PUT /cash/counts/$today '{"ars": 3000000, "usd": 500}'
    api POST /parties '{"name": "Acme", "kind": "customer"}'
    api POST /parties '{"name": "Cloud Inc", "kind": "supplier"}'
    api POST /invoices '{"party_id": 1, "number": "A-1", "currency": "ars", "amount": 400000, "due_on": "'$today'"}'
    api POST /recurring '{"party_id": 2, "title": "hosting", "currency": "usd", "amount": 1000, "repeats": "monthly", "first_due_on": "'$today'"}'
    api POST /scenarios '{"name": "steady", "rates": [{"starts_on": "'$today'", "rate": 1500}]}'
    api GET /forecast

Its scenario buys 500 dollars today and 1,000 each month after, and is 350,000 pesos short in two months.

Now add a sale of 300,000 pesos a month, with a raise to 360,000 from 45 days on:

    raise_on=$(date -d "$today + 45 days" +%F)
    api POST /parties '{"name": "Beta", "kind": "customer"}'
    api POST /recurring '{"party_id": 3, "title": "support", "currency": "ars", "amount": 300000, "repeats": "monthly", "first_due_on": "'$today'", "raises": [{"starts_on": "'$raise_on'", "amount": 360000}]}'
    api GET /forecast

It expects 300,000 twice and then 360,000, which covers that gap. `shortfall_invoiced_only` still shows it, since none of that has been invoiced yet.

### Moving a bill

Send a bill, a payroll or a sale its new `first_due_on`. This moves the hosting above by ten days:

    api PATCH /recurring/1 '{"first_due_on": "'$(date -d "$today + 10 days" +%F)'"}'

If it has invoices, send the new day in the first period that has none. When the rent moves from the 10th to the 20th and January is already invoiced, that's February 20. If January's is to be paid on the 20th too, correct that invoice's `due_on`, since invoices don't follow a move.

A move that would lose a due date with no invoice gets 409 `due_date_dropped`. Enter that date's invoice first, or send a later `ends_on` if it's the last instalment. If it isn't owed at all, send `"is_correction": true`.

**To reach the month's end,** the new `first_due_on` has to be a 31st, since a bill from February 28 stays on the 28th. So enter the invoices up to a month that has one. For a payroll on the 25th whose January is invoiced, enter February's invoice as due on February 28, and then move it to March 31.

### When a founder leaves

Revoking their token isn't enough, since they may have issued others.

1. If they knew `ADMIN_TOKEN`, change it, and restart every copy of the server.
2. Then call `DELETE /tokens` with `ADMIN_TOKEN`. If the answer isn't 204, call it again.
3. With `ADMIN_TOKEN`, issue new tokens to those who stay.

## Routes

A field with `?` is optional. Lists other than scenarios and `/unbilled` take `limit` and `after`. A write that's repeated within a day with the same `Idempotency-Key` header is done once, except that each request for a token issues a new one, and each `DELETE /tokens` ends all that there are by then.

**Write no point between thousands.** Amounts are under a trillion, and may be numbers or text. One that's written with over two digits after the point gets 400, even if they're zeros, so `400.000` is refused. One with an exponent, such as `1.2345678E7`, only has to come to whole cents. Rates have up to four decimals, and one under 100 gets 400, so `1.500` is refused too. A client that rewrites `400.000` as `400` before it sends it can't be caught.

| Bookkeepers and founders | |
|-|-|
| `GET, POST /parties`, `PATCH /parties/:id` | `name`, and a `kind` of `customer`, `supplier` or `payroll`. Only the name can be changed |
| `GET, POST /invoices` | `party_id`, `number`, `currency` (`ars` or `usd`), `amount`, `due_on`, and `paid_on?` if it's paid in full. For a party with recurring bills or sales, add `recurring_id`, `replaces?` and `is_other_currency?`, or else `"is_one_off": true`. The list takes `party_id?` and `is_open?` |
| `GET, PATCH, DELETE /invoices/:id` | `number?`, `amount?`, `due_on?` |
| `GET, POST /invoices/:id/payments`, `DELETE /payments/:id` | `amount`, `paid_on` |
| `GET, POST /recurring` | A bill, a payroll, or for a customer a sale: `party_id`, `title`, `currency`, `amount`, `raises?`, `first_due_on`, `ends_on?`, `is_additional?` and `repeats` (`weekly`, `every_two_weeks`, `monthly`, `quarterly`, `twice_a_year` or `yearly`) |
| `PATCH, DELETE /recurring/:id` | `title?`, `amount?`, `raises?`, `first_due_on?`, `ends_on?`, `is_additional?`, `is_correction?` |
| `GET /unbilled` | The forecast's whole `unbilled` list, as `items`, even if cash was never counted. With `through?`, which is at most 365 days ahead, it has the dates with no invoice up to and including that day instead |
| `GET /cash/counts`, `PUT, DELETE /cash/counts/:day` | The `ars` and `usd` held at the **start** of that day |
| `GET, POST /cash/movements`, `DELETE /cash/movements/:id` | Money that moved with no invoice: `day`, `note`, `ars?`, `usd?`. What goes out is negative, so buying dollars is negative `ars` with positive `usd` |
| `GET /cash`, `GET /habits` | Cash on hand now, and each customer's usual lateness |

| Founders | |
|-|-|
| `GET, POST /accounts` | `name`, and a `role` of `founder`, `bookkeeper` or `investor` |
| `POST, DELETE /accounts/:id/token` | Issues or revokes the account's bearer token |
| `DELETE /tokens` | Ends every issued token at once, including the caller's and account 1's. Accounts stay, and `ADMIN_TOKEN` still works |
| `GET, POST /scenarios`, `PUT, DELETE /scenarios/:id` | `name`, and `rates`, each with a `starts_on` and a `rate` in pesos per dollar |
| `GET /forecast` | `cash`, `weeks`, the `recorded` and `expected` flows behind them, `overdue` invoices, the `unbilled` dates of sales, and `scenarios`, each with its `shortfall`, `shortfall_invoiced_only`, `exchanges` and own `weeks` |
| `GET /forecast/review` | Last week's `forecast` beside its `actual`, with the `miss` and its `causes`. It takes `week?` (any day in it), and `scenario_id?` to compare with that scenario's exchanges |
| `POST /forecast/snapshot` | Saves today's forecast as the one that this week will be reviewed against |
| `POST /summaries`, `DELETE /summaries/:id` | Publishes one scenario's totals (`scenario_id`, `note?`), or withdraws them |

A party's invoice numbers are unique, and so are the names of parties of one kind, ignoring case and outer white space. So "a-1 " gets the same 409 as a second "A-1", on entry or correction. Text is saved as it's sent.

Everyone who's signed in can `GET /summaries` and `GET /summaries/:id`, and investors can do nothing else. `GET /healthz` is public.

## How it forecasts

- **Weeks** run from Monday to Sunday in Buenos Aires, and the first is the current one.
- **Cash on hand** is the latest count, plus the payments and movements recorded for that day or later.
- **A receipt** is expected on its due date plus its customer's usual lateness. That's the median over the invoices that they finished paying in the last 365 days. With fewer than three, it's the median over all customers' invoices. Once that day has passed, the invoice is in no balance until it's paid, or until that lateness grows enough to put the day ahead again.
  - While those 365 days have fewer than three invoices, over all customers together, every past-due invoice is in no balance, and its `expected_on` is null. Those due today or later, and sales' estimates, are still shifted.
  - **Three are enough, however small.** Three 10-peso invoices that were paid 120 days late bring back another customer's million that's 100 days overdue.
- **What we owe** is expected on its due date, or today if that has passed.
- **A recurring bill** is an estimate for each due date, until an invoice `replaces` that date. A payroll run is entered as an invoice in the same way.
  - An invoice with a `recurring_id` and no `replaces` takes the bill's nearest due date only if that's at most three days before or after its own `due_on`, however often the bill repeats.
  - Otherwise it gets 400 on `replaces`, with the nearest due date in the message, and nothing is saved. Send `replaces`, which works whatever the invoice's own due date is. If it's for none of the bill's dates, send `is_one_off` instead of `recurring_id`.
  - **An invoice that falls due near another period's date needs `replaces`.** If rent is due on the 15th and January's invoice is due on February 14, it's otherwise taken for February's.
  - An invoice in another currency than its bill's gets 400 on `currency`, unless it has `"is_other_currency": true`, as when a dollar fee is billed in pesos. That field has no effect on other invoices.
  - A saved invoice keeps the date that it replaces, even when its `due_on` is corrected. To change that date, delete its payments and the invoice, and enter them again.
  - A new bill gets 409 `invoice_nearby` if any of its due dates is at most three days from an invoice of its party, paid or not, in either currency. An invoice's date here is the one that it replaces, or else its `due_on`. A change to `first_due_on` or `ends_on` is checked alike, for just the dates that it adds, and the bill's own invoices don't count.
  - The message has the earliest such date, and the lowest id of the invoices near it. Start the bill after that date, or send `"is_additional": true` if the invoice is for something else. That skips the check for that request alone.
  - **An invoice that's over three days off isn't noticed.** If January's rent was entered as due on the 19th, a new bill from January 15 is accepted, and both are counted.
  - **After a break, enter a new bill.** Restarting the old one, by clearing `ends_on` or moving it later, makes all the dates in between owed.
- **A bill that's moved** has its due dates counted from the new `first_due_on`, which may be earlier or later. It keeps its id and all that wasn't sent, so raises and `ends_on` stay on their own days. Saved forecasts and summaries don't change.
  - A new date that's over 365 days ago, or null, gets 400 on `first_due_on`, and one after the end gets 400 on `ends_on`. The date that it already has is fine, however old.
  - Its invoices don't move, and still count. So a change gets 409 `period_invoiced` if the bill would gain a due date in the same period as another date that one of them replaces, even with `is_additional`. The message has the due date and the invoice's id.
  - Two dates are in the same period if they're at most half a period apart (15 days for a monthly bill), or in the same calendar week, month, quarter, half-year or year, as the bill repeats. If such a date really is the next period's, end the bill and enter a new one.
  - A move gets 409 `due_date_dropped` if an old due date that has no invoice, even a late or unbilled one, would have no new due date in its period. The message has the earliest. Old dates after an `ends_on` that's sent don't count. `"is_correction": true` skips just this check, for that request alone, and `is_additional` doesn't.
  - **That check can miss a lost payment, since one new date can be in the period of two old ones.** Three instalments from January 25 to March 25 become two if they're moved to February 5, which is near January's and in February. Several small moves can also push a debt back a whole period. So look at the forecast after a move.
  - **It takes an invoiced date as settled.** If that invoice is deleted after the move, the bill no longer has its date, and no estimate comes back. Enter it again with `is_one_off`.
- **A sale** is entered, changed, moved, deleted and invoiced just as a bill is, with the same refusals.
  - Each due date from today on that has no invoice is an estimate under `receipts`, on that date plus its customer's usual lateness. An estimate never counts toward lateness, and is never in `overdue`.
  - Its invoice takes its place, and is then like any customer's invoice, by its own `due_on`.
  - **A due date that has passed with no invoice is in no balance,** even if the customer's usual day is still ahead. It's in `unbilled`, with its `recurring_id`, `customer`, `title`, `due_on`, `currency` and `amount`, by date and then id.
  - In a review, a due date, its invoice and its payments are one source. Money that comes for a date that was unbilled or overdue, and wasn't expected, is `overdue_collected`.
- **Raises** are up to 100 of `starts_on` and `amount`, in any order and each on its own day. They may lower the amount too, and replies always have them, by date.
  - A due date's amount is that of the latest raise that starts on or before it, or else the plain `amount`. The day on which the money is expected doesn't matter, and invoices never change.
  - Sending `raises` replaces the list, `[]` clears it, and leaving it out keeps it. Changing `amount` leaves the raises as they are.
- **A scenario** goes day by day. It buys dollars on the day that they're missing, and sells them if pesos are missing. The shortfall is the first day that ends with both together not being enough. The top-level `weeks` has no planned exchanges, so its dollars may be negative.
  - Its `shortfall`, `exchanges` and `weeks` include the sales' estimates, and so does a summary.
  - `shortfall_invoiced_only` says how long cash lasts if no further sale is invoiced. It's the shortfall without those estimates, with the exchanges planned afresh, or null. All that we owe still counts.

## What's checked

### Proved

These hold for all inputs, whenever an answer is given. They're about the calculations, and take the books that were read from the database as correct. Reading the books, saving them and writing the JSON are only tested.

- **Weeks.** There are thirteen, and each opens with exactly the last one's closing in each currency, with or without a scenario. A row adds up, and each column is the total of just that week's `recorded` and `expected` flows of its kind, plus a scenario's `exchanges`.
- **Cash on hand** in the forecast comes only from the latest count and from money that has really moved. `recorded` has each of this week's payments and movements once, and any difference that a count found, under `other`. Together they lead from Monday's opening to `cash`. A customer's payment comes in and any other goes out, in its invoice's currency.
- **`expected`** has exactly one flow for each of the following that's to be paid within the thirteen weeks, on its day and in its currency, and nothing else. What we owe stays in it, however late.
  - An open invoice, for all that's unpaid, unless it's overdue money that's in no balance.
  - A bill's due date that has no invoice, for that date's amount.
  - A sale's due date that has no invoice and hasn't passed, for that date's amount.
- **A due date is never expected twice,** as its estimate and as the invoice that `replaces` it. But an invoice that was entered as a one-off, before its bill or for another date is counted on top of the estimate.
- **Raises.** Given an amount and its raises, a due date gets the latest raise that has started by then, or else the plain amount. That each bill's own amount and raises are the ones used is only tested.
- **`unbilled`** in the forecast has each due date of a sale that has passed with no invoice, once, with its customer, title, currency and amount. It has nothing else, and none of those dates is in `expected`.
- **Overdue money.** Unpaid money is never dated in the past. A receipt that has missed its usual day is in no balance, and with under three invoices of history, nor is any that's past due. `overdue` has each customer's invoice that's past due once, and no other, with what's unpaid, its due date and the day on which it's still expected, if any.
- **Due dates** are just the days that are a whole number of periods from a bill's `first_due_on`, up to its end. A new invoice for a bill can take only one of those: the one that it names, or if it names none, one within three days of its own.
- **Invoices near a bill.** When a bill is entered or changed, a search looks for a new due date that's within three days of an invoice, or in the same period as one of the bill's own. It misses none and makes none up, and it reports the earliest date, with the lowest invoice id. Which invoices it's given, and that the bill is then refused, are only tested.
- **Dates that a move drops.** A search looks for an old due date with no invoice that has no new one in its period, and isn't after the bill's end. It misses none up to 2099 and makes none up, and it reports the earliest. Which invoices it's given, and that the move is then refused, are only tested.
- **Periods.** Any day between two successive due dates is in the period of at least one of them, and no due date is in another's. Exactly where a period ends is proved for monthly bills, and only tested for the others.
- **Lateness.** A receipt is shifted by exactly the median of its own customer's history, if that has three invoices or more. Otherwise it's shifted by the median over all customers' invoices, or by 0 if there are none.
- **Scenarios.** Each is planned day by day, at its own rates, from the forecast that's sent with it. Its `exchanges` are that plan's, and each of its weeks closes with what the plan leaves on Sunday. An exchange buys just the dollars that are missing that day, or sells no more than are needed. It creates no money, and loses less than a centavo.
- **The shortfall** is the first day that the plan can't pay for, and there's none only if it can pay for every day. Its `week` is that day's, and `missing_ars` is what's lacking with no dollar left. No week of a scenario closes below zero before the shortfall. The plan needn't be the best one: if the rate rises, buying dollars sooner might avoid its shortfall.
- **`shortfall_invoiced_only`** is the shortfall of a plan that leaves out just the receipts that have no invoice. It starts from the same cash, and keeps everything else in `expected`.
- **A review's** causes, with its opening difference, add up exactly to its miss. Each cause is what really moved for one source, such as an invoice, less what was forecast for it. Every source for which those differ has exactly one cause. That it's given the right saved forecast, and the right week's cash and payments, is only tested.

### Only tested

- src/books.stet and the other SQL that feeds those rules: which invoices are open and for how much, which are in a year's history, which dates are replaced, and which counts and payments are read. So is the saving of entries and corrections, and of the date chosen for an invoice.
- What the proofs assume of those books: that each invoice and bill is read once, and that a due date which has an invoice has just one, and is read as invoiced.
- `GET /cash`, `GET /habits` and `GET /unbilled`. They use the forecast's proved calculations, but no proof covers the day or the books that they use them on. The order of `unbilled` is only tested too.
- That an invoice for a free due date is accepted, that one in the other currency has to say so, and that a refused invoice, bill or name changes nothing.
- That a move changes no other bill and no field that wasn't sent, that its date has the limits above, and that a refused one saves nothing.
- That an amount with over two decimals, or a new rate under 100, is refused.
- That raises are saved, sorted and limited, and that books from before sales and raises give the same answers.
- That two spellings of a name or an invoice's number are taken as one.
- That a week's forecast is saved, and which reason and rates a review gives each cause.
- That a summary has its scenario's totals, and that an investor's replies don't depend on anything else in the books. src/secrecy.tests compares the routes' replies under two sets of books, but not how long they take.
- That answers are given at all. Sums too large to hold get 422.
- Roles, revoking one token or all, retries, simultaneous requests, today's date in Buenos Aires, and the JSON.

test/large_books.py enters and corrects large books on the built server, and compares its moved bills, habits, forecasts, unbilled dates, a summary and a review with a separate model. The review needs `psql`. test/ending_tokens.py calls `DELETE /tokens` there while a founder issues tokens from several clients.

### Checked at run time

The database checks at each write that an invoice isn't overpaid, that a due date is replaced at most once, and that a summary never changes.

### Size

**Books of 52,000 flows work** on the forecast, saving it, a summary, the review and `GET /unbilled`, with names and titles of 200 letters and all 50 scenarios. Each due date with no invoice, up to the forecast's end, is a flow. So is each open invoice, and each payment or movement since the last count before the week. 800 weekly bills or sales that are each a year behind make 52,000, and 54,000 paid invoices on top of those are fine.

At that size a request takes up to five seconds, and the server about 600 MB for one at a time. Larger books often work, but those routes stop at 5 s of CPU time or 1 GiB, with 500 or 507. test/stated_size.py runs that size with bills and with sales, and slow/stated_size.sh with invoices and payments.

A new bill is checked against 54,000 invoices of its party, or a new name against 54,000 of its kind, in under 50 ms. A bill with 3,800 invoices of its own is moved among those 54,000 in under 0.2 s. Names of 200 accented letters take longer, and over about 20,000 of those run past the CPU limit.

`DELETE /tokens` takes under a second with 20,000 accounts. With 200,000, and someone still issuing tokens, it can get 503 and have to be called again.
