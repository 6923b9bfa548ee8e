# Reviews

## 2027-01-08, at 3195915

I found one bug, which needs very large books. I found no wrong sum, lost write or leak.

### Bug: books within the stated size can be forecast, but not reviewed

- **Input.** A cash count, one scenario, and 6,400 weekly bills of 100 pesos that were first due 364 days ago. That's README.md's own example of 416,000 flows. Call `POST /forecast/snapshot`, and in the next week `GET /forecast/review`. (I moved the snapshot's dates back a week in SQL, much as test/large_books.py does.)
- **Right answer.** 200, with the review. SPEC.md promises it, and README.md's "Size", which covers forecasts and reviews, says that 416,000 flows work.
- **What it did.** The forecast, the snapshot and a summary all succeeded, but the review got 507, "this needs more than a request's memory limit". With 4,000 or 5,000 such bills it got 500, "this needs more CPU time than a request's limit of 250 ms". With 3,000 (195,000 flows) it worked.

### For the owner to decide

README.md or NOTES.md allows each of these, but each could hurt. I saw them all, and the worst are first. Today is 01-08, and the bills are monthly.

1. **Should a move be able to erase a debt without saying so?** We have 1,300,000, and rent of 400,000 from 12-10 that has no invoice. The shortfall is 300,000 on 03-10. Moving the rent to 01-20 gets 200, December's rent is gone, and there's no shortfall. That sits badly with rule 2 in NOTES.md.
2. **A refusal's own advice can erase one.** A bill from 01-10 has an invoice for February, and none for January. The move to 01-20, which README.md recommends, gets 409 and says to send a date after the last invoiced period. So we send 03-20, and January's is no longer expected.
3. **With January invoiced, a bill can't be moved to the 29th, 30th or 31st.** This is the ticket's payroll, from 01-25 to the month's end. 01-31 gets 409. 02-28 is accepted, but the next is then 03-28. 03-31 is accepted, but drops February's payroll.
4. **After a move, deleting an invoice loses its month.** Rent is invoiced for 01-10 and moved to 02-20. If that invoice is deleted, as it must be to correct its currency, no estimate comes back. Entering it again for 01-10 gets 400 on `replaces`.
5. **A customer who doesn't pay can look prompt.** One paid 1 peso of each of three 1,000-peso invoices on time, and the rest was written off. Its lateness is 0 days, from its own history. With six more invoices unpaid for 30 to 180 days, its sales are still expected in full on their due dates.
6. **A month can still be counted twice.** An invoice due on 01-19 doesn't stop a new bill from 01-15, and one on 01-23 doesn't stop a move to 01-19. A one-off is accepted on a bill's own date. January's invoice, if it's due on 02-14 with no `replaces`, takes February's place and leaves January's estimate.
7. **Restarting a bill makes the whole break owed.** Clearing `ends_on` on a bill that ended last February adds ten past months to what's due today.
8. **A shortfall may be one that buying dollars sooner would avoid.** We have 1,500,000 and owe 1,000 dollars on 02-07, and the rate goes from 1,500 to 2,000 on 01-28. The scenario buys on 02-07 and is 500,000 short. Nothing says that buying today would be enough.

### What else I tried

All of this was on the built server with Postgres, and was answered as documented.

- Moves of monthly, weekly, two-weekly, quarterly and yearly bills that have invoices, at the edges of their periods, and a sale moved into the past.
- Lateness at 365 and 366 days, receipts on either side of their usual day, and a review with late, early, partial and corrected entries.
- Nulls, unknown fields, extreme amounts and dates, odd text, 100 and 101 raises, and paging.
- Every route with no token, a wrong one, an investor's and a bookkeeper's. An `Idempotency-Key` repeated, reused, and sent with a revoked token.
- 16 payments of one invoice at once, and 150 races of a move, a new amount and two invoices.
- Killing the server during 1,500 writes and then repeating them all. Each was saved once.
- The hourly snapshot on the real clock, with 50 scenarios of 400 rates and 412,000 flows.
