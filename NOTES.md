# Notes

## Open questions
- **Should an invoice that's past due still be expected?** The spec shifts receipts by lateness, and also says that overdue money is never treated as received. Here a past-due invoice is never part of cash on hand, but it's still expected on its customer's usual day. Once that day has passed too, it leaves every balance until it's paid.
- **Has cash run out if there are no pesos, but there are dollars?** Here it hasn't. A scenario sells dollars to cover pesos, and lists those sales. It buys and sells at one rate, with no spread, tax or exchange control.
- **What are "usual" and "too little history"?** Here they're the median of the last 365 days, and fewer than three invoices paid in full in that time.

## Rules that must always hold
1. Each week opens with exactly what the last one closed with, in pesos and in dollars.
2. A recurring bill is counted once: as an estimate until its real invoice is entered, and then as that invoice. Nothing that we owe drops out because it's late.
3. Money that a customer hasn't paid is never counted as cash that we have.
4. A receipt is expected as late as its customer usually pays, or as late as our customers typically do if we know too little about this one.
5. The shortfall that we're told of is the first day on which we can't pay, even if that week ends well.
6. The reasons given for a missed forecast add up to the miss, to the cent.
7. Investors see only what a founder has published, and it doesn't change afterward.
