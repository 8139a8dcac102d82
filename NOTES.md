# Notes

## Rules that must always hold
1. A package never earns or claims more than its approved budget.
2. A parent's amounts equal the sum of its children's, to the halala.
3. A change that isn't approved by the report's date never alters the baseline.
4. A performance ratio comes from summed amounts, and is never an average of ratios.
5. A project with a stale update or a stale statement is never shown as healthy.
6. A final cost is never below what's been paid, incurred or committed. Unless an estimate stands, an
   unfinished `50/50` package's is never below its budget either.
7. An overrun is never left hidden. If a total's healthy CPI hides a poor one just below it, the report
   names the packages or projects that cause it. It also names each package that's forecast more than
   `--overrun-above` percent over its budget, inside a summary or project with a healthy CPI.
8. Approving a change never moves what an earlier update earned by `percent`, `0/100` or `50/50`,
   except to hold it down to a smaller budget.
9. A project is never shown as finished before the day on which its unfinished package was cancelled.
10. Open work is never forecast to finish in the past. Nor is a project forecast to finish before its
    `effort` packages end, or more days early than it's ahead.
11. A project that has earned value and has no actual cost is never healthy.
12. No work is counted twice. Paying a package up to its Unpaid never moves Actual, and on every row
    Paid less Advance plus Unpaid is exactly Actual.
13. No statement changes Budget, Planned, Earned, Claimed, Unapproved, Due or Finish, and with none,
    Actual is what's been paid. Its estimate changes no index or date, and no amount but final costs
    and final overruns. A column of blank estimates gives the same report as no such column.
14. A project, a program or the portfolio whose final overrun is more than `--overrun-above` percent
    of its budget is at least at risk.

## Other rules
- Planned and earned value round down to the halala, and a final cost rounds to the nearest. An
  index is printed rounded down, or as `-` if there's nothing to divide by.
- The latest update counts, even if it's lower than an earlier one. Progress above 100 percent, or
  above the quantity, is accepted and counts as 100 percent.
- A package that has earned nothing, or has no actual cost, is forecast at its budget plus its actual
  cost, unless an estimate stands, or more than that is paid or committed.
- With no budget, any final overrun is too large, whatever `--overrun-above` is.
- A project's plan runs from the first day of its first month with a budget to the last day of its
  last. A pause between them doesn't count toward its pace.
- A project that has earned nothing slips day for day. A finished one shows the day on which its last
  package finished or closed.
- A `units` or `milestones` package finishes when its quantity or last milestone is reached, and an
  `effort` package when its plan ends, whenever their changes were approved.
- A package has begun once it has any planned, earned, claimed or actual amount, so an incurred cost
  begins it, and a commitment or an advance doesn't. It's then under way until it has earned its
  budget. A project with none that has begun is "not started".
- The first mistake in the records stops the report. That includes an unknown project or package,
  money on a summary, a repeated row other than a cost, a change whose rows disagree on its decision,
  a month that approved cuts leave below zero on the report's date, and credits above a package's
  costs. Only the statement that counts has its advance compared with the payments.
- A breakdown may be 1,000 levels deep, and an amount may reach about 92 quadrillion riyals. An earlier
  day's budget above that is refused if it's needed to value an update or to date a package's finish,
  but never for a cancelled package.
- A year before 1900 is refused, so that a Hijri date isn't taken for a day long ago.
- Cells may be separated by commas, semicolons, tabs or bars, whichever the header uses. The decimal
  mark is always a point. Between semicolons a number like `1.500` is refused, since its point may
  group thousands. `1500` and `1.5000` are accepted.
- Names and codes may be in Arabic. The report puts invisible left-to-right marks (U+200E) beside them
  where a viewer would otherwise reverse the columns.
