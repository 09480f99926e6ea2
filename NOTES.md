# Notes

## Open questions
- **Should spending that bought no installs be ranked?** Such a group has no cost per install, so
  today it isn't: the minimum is at least 1. A drill-down says how many groups were below the
  minimum and what they spent, so the money isn't hidden.
- **May a row be negative?** Spending may, since ad networks give credits. Installs may not.
- **Is all spending in one currency?** It's taken to be, with two decimal places.

## Rules that always hold
1. Every subtotal equals the sum of its rows, to the cent.
2. Groups that cover the same rows are stored once.
3. A drill-down lists the costliest groups first, comparing costs per install as exact fractions.
4. A group below my minimum of installs is never ranked.
5. Reordering the categories never changes an answer.
6. A bad row or a damaged cube gives me an error, and never a wrong number.
7. A build that fails leaves my rows and my earlier cube as they were.
