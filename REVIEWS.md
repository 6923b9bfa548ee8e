# Reviews

## 2027-01-08, at 3195915

I found one bug, which needs very large books. I found no wrong sum, lost write or leak.

### Bug: books within the stated size can be forecast, but not reviewed

- **Input.** A cash count, one scenario, and 6,400 weekly bills of 100 pesos that were first due 364 days ago. That's README.md's own example of 416,000 flows. Call `POST /forecast/snapshot`, and in the next week `GET /forecast/review`. (I moved the snapshot's dates back a week in SQL, much as test/large_books.py does.)
- **Right answer.** 200, with the review. SPEC.md promises it, and README.md's "Size", which covers forecasts and reviews, says that 416,000 flows work.
- **What it did.** The forecast, the snapshot and a summary all succeeded, but the review got 507, "this needs more than a request's memory limit". With 4,000 or 5,000 such bills it got 500, "this needs more CPU time than a request's limit of 250 ms". With 3,000 (195,000 flows) it worked.

### For the owner to decide

README.md or NOTES.md allows each of these, but each could hurt. I saw them all, and the worst are first. Today is 01-08, and the bills are monthly.

1. **Should a move be able to erase a debt without saying so?** We have 1,300,000, and rent of 400,000 from 12-10 that has no invoice. The shortfall is 300,000 on 03-10. Moving the rent to 01-20 gets 200, December's rent is gone, and there's no shortfall. That sits badly with rule 2 in NOTES.md.
2. **A refusal's own advice can erase one.** A bill from 01-10 has an invoice for February, and none for January. The move to 01-20, which README.md recommends, gets 409 and says to send a date after the last invoiced period. So we send 03-20, and January's is no longer expected.
3. **With January invoiced, a bill can't be moved to the 29th, 30th or 31st.** This is the ticket's payroll, from 01-25 to the month's end. 01-31 gets 409. 02-28 is accepted, but the next is then 03-28. 03-31 is accepted, but drops February's payroll.
4. **After a move, deleting an invoice loses its month.** Rent is invoiced for 01-10 and moved to 02-20. If that invoice is deleted, as it must be to correct its currency, no estimate comes back. Entering it again for 01-10 gets 400 on `replaces`.
5. **A customer who doesn't pay can look prompt.** One paid 1 peso of each of three 1,000-peso invoices on time, and the rest was written off. Its lateness is 0 days, from its own history. With six more invoices unpaid for 30 to 180 days, its sales are still expected in full on their due dates.
6. **A month can still be counted twice.** An invoice due on 01-19 doesn't stop a new bill from 01-15, and one on 01-23 doesn't stop a move to 01-19. A one-off is accepted on a bill's own date. January's invoice, if it's due on 02-14 with no `replaces`, takes February's place and leaves January's estimate.
7. **Restarting a bill makes the whole break owed.** Clearing `ends_on` on a bill that ended last February adds ten past months to what's due today.
8. **A shortfall may be one that buying dollars sooner would avoid.** We have 1,500,000 and owe 1,000 dollars on 02-07, and the rate goes from 1,500 to 2,000 on 01-28. The scenario buys on 02-07 and is 500,000 short. Nothing says that buying today would be enough.

### What else I tried

All of this was on the built server with Postgres, and was answered as documented.

- Moves of monthly, weekly, two-weekly, quarterly and yearly bills that have invoices, at the edges of their periods, and a sale moved into the past.
- Lateness at 365 and 366 days, receipts on either side of their usual day, and a review with late, early, partial and corrected entries.
- Nulls, unknown fields, extreme amounts and dates, odd text, 100 and 101 raises, and paging.
- Every route with no token, a wrong one, an investor's and a bookkeeper's. An `Idempotency-Key` repeated, reused, and sent with a revoked token.
- 16 payments of one invoice at once, and 150 races of a move, a new amount and two invoices.
- Killing the server during 1,500 writes and then repeating them all. Each was saved once.
- The hourly snapshot on the real clock, with 50 scenarios of 400 rates and 412,000 flows.

## 2027-01-08, second review, at c3c0f9e

I looked where the first review didn't, and found two small bugs. I found no wrong sum, lost write or leak. The code hasn't changed, so all that's above is still open.

### Bug 1: a part payment before the snapshot gives the rest the wrong reason

- **Input.** Cash is counted, and a customer's invoice for 1,000 is 30 days overdue, so it's in no balance. They pay 100 on Monday. Then `POST /forecast/snapshot` is called, and they pay the other 900 on Friday. In the next week, call `GET /forecast/review`.
- **Right answer.** A cause of +900 with the reason `overdue_collected`. README.md gives that reason to overdue money that comes and wasn't expected. If the 900 was expected in a later week, NOTES.md says `earlier_than_forecast`.
- **What it did.** In both cases the reason is `different_amount`, with a forecast of 100 and an actual of 1,000, as if the invoice had grown tenfold. The +900 is right. With the 100 paid a day sooner, on Sunday, the reasons are right too.
- Likewise, if the 900 is expected that week and never comes, it's `different_amount` after Monday's 100, but `not_received` after Sunday's.

I saw it on the built server, with the dates moved back a week in SQL, and in a test that used only the routes and a simulated clock.

### Bug 2: the stated sizes fail on other routes too

Like the first review's bug, this needs very large books.

- **Input.** README.md's 6,400 weekly bills, first due 364 days ago, with a cash count and one scenario. I loaded the bills in SQL, and varied the length of their titles and their parties' names.
- **Right answer.** They're forecast, saved and published. README.md says that the limit is the number of flows, and that these 416,000 work.
- **What it did.** With names and titles of 5 letters, all three worked. With 30, `POST /forecast/snapshot` got 500 for memory. With 60, so did `POST /summaries`, and `GET /forecast` got 507.
- README.md also says that `GET /unbilled` lists 330,000 dates. With 6,346 such sales, which have 329,992, it got 500 for CPU time on four calls of five. With 260,000 it worked on all five. That depends on the machine.

### For the owner to decide

README.md or NOTES.md allows each of these, but each could hurt. I saw them all, and the worst are first.

1. **One customer's lateness can bring back another's bad debt, and hide a shortfall.** We have no cash and no history, an invoice for 1,000,000 that's 100 days overdue, and a payroll of 800,000 on 02-07. So we're 800,000 short. Then another customer pays a 10-peso invoice 120 days late. That alone sets the typical delay, the million is expected on 01-28, and both `shortfall` and `shortfall_invoiced_only` become null.
2. **A number that's written the Argentine way is taken as a thousandth of itself.** An amount of `400.000` is saved as 400, though README.md says that amounts have up to two decimals. A rate of `1.500` is saved as 1.5. With 1,000,000 pesos and a bill for 1,000 dollars, that rate hides a shortfall of 500,000.
3. **Counting cash during the day counts that day's money twice.** We have nothing, a customer pays 500, and the bookkeeper enters that payment and the bank's balance of 500 as today's count. `GET /cash` says 1,000, since a count is for the start of its day.
4. **A summary doesn't say that it rests on sales that have no invoice.** With no cash, a sale of 500 from 01-09 and a payroll of 400 from 01-13, founders see `shortfall_invoiced_only` on 01-13. Investors see only `"shortfall": null`.
5. **`missing_ars` isn't how much we need.** With no cash, 10 due tomorrow and 900,000 the day after, it's 10.
6. **Restoring a backup brings revoked tokens back.** A founder's token that `DELETE /tokens` had ended worked again once an earlier `pg_dump` was restored. README.md doesn't say to call it again then.
7. **An invoice can be entered twice under numbers that look alike.** After `0001-00000123`, the same number was accepted with an en dash, a zero-width space or a byte order mark, as pasted text may have. So was `1-123`.
8. **A review with no `scenario_id` calls a planned purchase of dollars a miss.** We buy 1,000 at 1,500, just as the only scenario said. The review gives `exchange_differed`, with a miss of -1,500,000 pesos and +1,000 dollars. With the scenario's id there's no miss.
9. **A count's difference isn't dated when it was found.** Tuesday's count is 600 short, and Friday's forecast has that flow on Friday. If Thursday's count finds the 600 again, neither is shown.

### What else I tried

All of this was answered as documented. It was on the built server with Postgres, except for the last, which used a simulated clock.

- README.md's examples, run as they're written.
- Two copies of the server on one database: imports from 16 clients, four spellings of one name or number at once, 80 scenarios against the limit of 50, and 200 races of a payment with a lowered amount.
- Forecasts, summaries and snapshots during 1,000 payments. The last closing never changed.
- Cutting the database's connections during 1,000 payments, and repeating them all on the other copy. Each was saved once.
- Three copies starting at once on an empty database. An upgrade from before f20acb5 with the old copy still up. A dump and a restore. A database role with day-first dates, another time zone and a Latin-1 client encoding.
- One `Idempotency-Key` from four accounts, on another invoice, and after a refusal. `HEAD` and disguised paths as an investor.
- Exponents, repeated JSON keys, malformed `raises`, refused changes to a scenario, and 200 trillion pesos through a summary and a snapshot.
- 54,000 invoices with 162,000 payments since the only count, and reviews of 1, 26 and 50 weeks ago. Each call took under two seconds.
- Sunday's midnight in Buenos Aires, a leap day, three weeks with the server off, and the hourly snapshot after three hours in which the forecast failed.
