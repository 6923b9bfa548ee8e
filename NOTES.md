# Notes

## Open questions
There are none.

## Rules that must always hold
1. Each week opens with exactly what the last one closed with, in pesos and in dollars.
2. No due date of a bill or a sale is counted twice: its estimate goes once its real invoice is entered. Nothing that we owe drops out because it's late.
3. An estimate gives way only to an invoice that named its due date, or was due within three days of it when entered. It gives way to one in the other currency only if we said that it's meant to be.
4. No bill or sale gains a due date within three days of an invoice already entered for its party, other than its own, unless we said that it's additional.
5. A move never leaves an uninvoiced due date's period empty, unless we said so, with `is_correction` or an `ends_on` before that date.
6. Money that a customer hasn't paid is never counted as cash that we have. A past-due invoice is still expected until its customer's usual day has passed, and is in no balance while that day is in the past. With under three invoices of history, over all customers together, no past-due receipt is in any balance.
7. A receipt is expected as late as its customer usually pays, or as late as our customers typically do if we know too little about this one. Usual lateness is the median of the last 365 days, from at least three invoices paid in full.
8. A sale's due date that has passed with no invoice is in no balance, and is in `unbilled` exactly once. `shortfall_invoiced_only` never depends on a sale's estimate.
9. The shortfall that we're told of is the first day on which we can't pay, even if that week ends well. Dollars are sold to cover pesos before a shortfall is called.
10. The reasons given for a missed forecast add up to the miss, to the cent.
11. Investors see only what a founder has published, and it doesn't change afterward.
12. A request that's refused changes nothing, and a change to a bill touches no other bill and no field that wasn't sent.
13. A token that's revoked or replaced can't start any more work, even for a request that had already signed in. After `DELETE /tokens` has answered, that holds for every token issued before, and any obtained through one.

## Other rules
- A sale is a recurring entry for a customer. What's said below of entering, changing and deleting a bill and its invoices holds for a sale too, and the refusals call it a bill.
- An early payment counts as 0 days late, and of two middle values the median is the later. With no history at all, the delay is 0.
- An invoice whose rest is written off counts as paid in full, so it counts toward its customer's lateness.
- A past-due invoice that's in no balance comes back if its customer's usual lateness grows enough, or the history reaches three invoices. Their amounts don't matter.
- Weekends and holidays don't move a date. Money that arrives on a day can pay that same day's bills.
- A payment, a movement or a count can't be dated after today. Dates are in the years 2000 to 2099.
- A payment is in its invoice's currency. A dollar invoice that's paid in pesos is an exchange and a payment.
- If a count disagrees with the records, the count wins, and the difference is shown as a flow. A Monday's count puts it in the week before.
- Names and numbers that differ in an accent or an inner space are different. An accented letter is the same whether it's typed as one character or two.
- A pair of matching names or numbers that was saved earlier stays. Either may be sent again just as it is, but can't be changed to another spelling that still matches.
- An invoice with payments can't be deleted, so to write off the rest, lower its amount.
- A recurring bill's `first_due_on` is its first date with no invoice yet, and is at most 365 days ago when it's entered or moved. An invoice for 0 waives a due date, and deleting an invoice brings its estimate back, if the bill still has that date.
- An invoice for a due date that's already replaced gets 409 `already_replaced`. But one with no `replaces` that's over three days from the nearest due date gets 400, even if that date is replaced.
- An invoice that's wrong in several ways is refused for its currency last. Just before that comes a number that matches another without being an exact copy.
- A new `amount` applies to the due dates that have no invoice and come before the first raise. A bill with invoices can be ended, but not deleted.
- A raise may start on any day, even in the past, before `first_due_on` or after `ends_on`. It also reprices the dates that are late or unbilled. Its amount is over 0.
- Ending a sale takes its later dates out of `unbilled`, and deleting it takes them all. A `through` that's in the past lists only the dates up to that day.
- A change to a bill that's wrong in several ways is refused for `ends_on`, then `first_due_on`, `raises`, `period_invoiced`, `invoice_nearby` and `due_date_dropped`.
- A bill that has ended can be restarted, by clearing `ends_on` or moving it later. Every date in between is then owed, even over 365 days back.
- Only a bill gets `invoice_nearby`, so a one-off can still be entered on a bill's date, or moved there. A one-off or an invoice for 0 stops a new bill like any other.
- A bill for the 31st falls on the last day of a shorter month.
- A rate is from 100 to 1,000,000, and holds until the next. A scenario that was saved with a lower one still works, but can't be sent again with it. A path's first rate can't start in the future. There are at most 50 scenarios, of 400 rates each.
- A scenario buys and sells dollars at one rate, with no spread, tax or exchange control.
- After a shortfall, a scenario goes on buying the dollars that it needs, so the gap is always in pesos.
- A week's forecast is saved at the first full hour of that week at which the server is up and cash has been counted. A week with none saved has no review. A review uses the books as they are now.
- A founder may replace the week's saved forecast on any day of that week. Only the last is kept, and the review gives its `saved_on`.
- In a review, a bill or an invoice that was waived or deleted after the forecast is `not_paid` or `not_received`, like one that's still to come.
- In a review, a due date that was moved after the forecast is two sources. The old date is `not_paid` or `not_received`, and money for the new one is `not_in_forecast`.
- In a review, "unbilled or overdue" means when the forecast was saved. An overdue invoice that was expected in a later week, and came sooner, is `earlier_than_forecast`.
- In a review, an invoice that was partly paid that week before the forecast was saved gets the reason that it would if that part had been paid the week before. So if the rest is written off, it's `settled_before_the_week`. The cause's amounts still include that part. A part payment isn't set aside like this if it was entered after the forecast was saved, whatever its date, or if it has been deleted, or if an older build saved the forecast.
- A review's rates are the mean price of the dollars bought and sold in that week. Only `exchange_differed` has them.
- A forecast that's made as midnight passes treats the next day's payments as not yet made, and a path that starts then as already at its first rate.
- The books have no limit, so no entry is refused for making them too large to forecast.
- `GET /healthz` answers 200 even while the database is down, when other routes get 503.
- Bookkeepers see payroll, but not forecasts or scenarios. `ADMIN_TOKEN` is revoked only by changing that setting.
