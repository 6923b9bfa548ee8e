# Notes

## Open questions
There are none.

## Rules that must always hold
1. Each week opens with exactly what the last one closed with, in pesos and in dollars.
2. No due date of a bill or a sale is counted twice: its estimate goes once its real invoice is entered. Nothing that we owe drops out because it's late.
3. An estimate gives way only to an invoice that named its due date, or was due within three days of it when entered. It gives way to one in the other currency only if we said that it's meant to be.
4. No bill or sale gains a due date within three days of an invoice already entered for its party, other than its own, unless we said that it's additional.
5. A move never leaves an uninvoiced due date's period empty, unless we said so, with `is_correction` or an `ends_on` before that date.
6. Money that a customer hasn't paid is never counted as cash that we have. A past-due invoice is still expected until its customer's usual day has passed, and is in no balance while that day is in the past. With under three invoices of history, over all customers together, no past-due receipt is in any balance.
7. A receipt is expected as late as its customer usually pays, or as late as our customers typically do if we know too little about this one. Usual lateness is the median of the last 365 days, from at least three invoices paid in full.
8. A sale's due date that has passed with no invoice is in no balance, and is in `unbilled` exactly once. `shortfall_invoiced_only` never depends on a sale's estimate.
9. The shortfall that we're told of is the first day on which we can't pay, even if that week ends well. Dollars are sold to cover pesos before a shortfall is called.
10. The reasons given for a missed forecast add up to the miss, to the cent.
11. Investors see only what a founder has published, and it doesn't change afterward.
12. A request that's refused changes nothing, and a change to a bill touches no other bill and no field that wasn't sent.
13. A token that's revoked or replaced can't start any more work, even for a request that had already signed in. After `DELETE /tokens` has answered, that holds for every token issued before, and any obtained through one.

## Other rules
These are the ones that neither SPEC.md nor README.md gives.

### The order of refusals
- A new invoice is refused first for its party. Then come its `recurring_id`, `is_one_off` and `replaces`, 409 `already_replaced`, an exact copy of a number, being paid with an amount of 0, a future `paid_on`, another spelling of a number, and last its currency.
- A correction to an invoice is refused for an exact copy of a number, then for an amount under what's been paid, and then for another spelling of a number.
- A new or changed bill is refused for `ends_on`, then `first_due_on`, `raises`, `period_invoiced`, `invoice_nearby` and `due_date_dropped`. The refusals call a sale a bill.

### Entries
- A payment, a movement or a count can't be dated after today. Dates are in the years 2000 to 2099.
- An amount with an exponent, such as `1.2345678E7`, only has to come to whole cents.
- A payment is in its invoice's currency. A dollar invoice that's paid in pesos is an exchange and a payment.
- An invoice with payments can't be deleted, so to write off the rest, lower its amount.
- Text is saved as it's sent. Names and numbers that differ in an accent or an inner space are different, but an accented letter is the same whether it's typed as one character or two.
- Older books may have a pair of matching names or numbers. Either may be sent again just as it is, but can't be changed to another spelling that still matches.

### Bills and sales
- A bill for the 31st falls on the last day of a shorter month.
- An invoice for 0 waives a due date, and deleting an invoice brings its estimate back, if the bill still has that date. A bill with invoices can be ended, but not deleted.
- The 400 for an invoice that's over three days from any due date gives the nearest one. A 409 for a bill's dates gives the earliest, with the lowest id of the invoices that it clashes with.
- For `invoice_nearby`, every invoice counts, even if it's paid, for 0 or in the other currency. Its date is the one that it replaces, or else its `due_on`.
- `is_additional` and `is_correction` each skip just their own check, for one request.
- A change may repeat the `first_due_on` that the bill already has, however old that is.
- A raise may start on any day, even in the past, before `first_due_on` or after `ends_on`. It reprices the dates that are late or unbilled too, but no invoice. Its amount is over 0, and may be lower than before. Replies list raises by date.

### Forecasts
- An early payment counts as 0 days late, and of two middle values the median is the later. With no history at all, the delay is 0.
- Weekends and holidays don't move a date. Money that arrives on a day can pay that same day's bills.
- The difference that a count finds is under `other`, and a Monday's count puts it in the week before.
- A rate is at most 1,000,000, has up to four decimals, and holds until the next. A path's first rate can't start in the future. There are at most 50 scenarios, of 400 rates each. One that an older build saved with a rate under 100 works, but can't be sent again with it.
- After a shortfall, a scenario goes on buying the dollars that it needs, so the gap is always in pesos.
- A forecast that's made as midnight passes treats the next day's payments as not yet made, and a path that starts then as already at its first rate.
- The forecast needs a cash count, and `GET /unbilled` doesn't.

### Reviews
- A week's forecast is saved at the first full hour of that week at which the server is up and cash has been counted. A founder may replace it on any day of that week. Only the last is kept, and the review gives its `saved_on`.
- A week with no saved forecast has no review. A review uses the books as they are now, but "overdue or unbilled" means when the forecast was saved.
- A bill or an invoice that was waived or deleted after the forecast is `not_paid` or `not_received`. So is a due date that was moved, and money for the new date is `not_in_forecast`.
- A part payment that the saved forecast already had is set aside when the reason is chosen, as if it had been paid the week before. The cause's amounts still include it. One that was entered afterward isn't set aside, whatever its date. Nor is one that has been deleted, or one in a forecast that an older build saved.

### The server
- `GET /healthz` answers 200 even while the database is down, when other routes get 503.
