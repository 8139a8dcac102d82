# evm: an earned value portfolio report

Reads a project office's CSV files, and rolls work packages up into projects, programs and the
portfolio. The report compares earned value with plan and spending, forecasts final cost and finish
date, ranks the troubled projects, and lists hidden overruns, progress that's claimed but not earned,
and contracts that are signed above budget.

    stet build -o tmp/evm
    tmp/evm example --as-of 2026-12-31
    tmp/evm example --as-of 2026-12-31 --detail

[test/example.txt](test/example.txt) is what the last command prints.

| Option | Meaning |
|-|-|
| `--as-of DATE` | Report as at the end of this day. Records with a later date don't count yet. Required. |
| `--detail` | List every summary and work package too. |
| `--stale-after DAYS` | An update or a statement older than this is stale. 35 by default. |
| `--at-risk-below INDEX` | An index below this is at risk. 0.95 by default. |
| `--critical-below INDEX` | An index below this is critical. 0.85 by default. |
| `--overrun-above PERCENT` | A final overrun of more than this percent of the budget is at risk, and in a package may be a hidden overrun. A whole number from 0 to 1000, and 10 by default. |

It exits with 0 after a report, however troubled. It exits with 1 for a mistake in the records, with
2 for a bad option or a file that can't be read, and with 3 if output was lost.

## The files
The folder needs the first seven, and may have statements.csv. Each is in UTF-8, with its header even
if it has no rows. Other columns are ignored. Amounts are riyals, such as `1250000.50`. Dates are
Gregorian, such as `2026-12-31`, and a month is `2026-12`. [example/](example) has the seven.

| File | Columns | Notes |
|-|-|-|
| projects.csv | program, project, name | |
| breakdown.csv | project, code, parent, name, method, quantity | A row with a method is a work package, and one without is a summary. A top row has no parent. |
| budgets.csv | project, package, month, amount | The original approved budget. |
| changes.csv | project, change, package, month, amount, status, approved_on | The status is `approved`, `pending` or `rejected`. A cut is negative. A change may have several rows. |
| milestones.csv | project, package, milestone, weight, achieved_on | Weights are relative, and needn't add up to 100. |
| progress.csv | project, package, date, percent, installed | The project's updates, as totals to date. |
| costs.csv | project, package, date, amount | A row for each payment, including an advance. A credit is negative. |
| statements.csv | project, package, date, committed, incurred, advance, estimate | A package's totals on that date. None is negative. Only `estimate` may be blank, or have no column. |

| Method | A package earns |
|-|-|
| `0/100` | nothing until it reports 100 percent |
| `50/50` | half of its budget once it reports any progress, and the rest at 100 percent |
| `percent` | the percent that it reports |
| `units` | the share of its `quantity` that's `installed`. Other methods leave those two blank. |
| `milestones` | the share of its milestones' weight that's been achieved |
| `effort` | whatever was planned (level of effort) |

### Statements
Payments lag behind the work, or run ahead of it. A statement gives a package's three totals:
- `committed` is the full price of its signed contracts.
- `incurred` is the cost of all its work done, paid or not.
- `advance` is the part of its payments that's an advance not yet recovered.

Its latest statement by the report's date counts, even if it's lower. With none, all three are zero.
So **an advance counts as a cost until a statement shows it**, and **a commitment stands until a
statement lowers it**, even if the package is finished or cancelled. An advance that's above what's
been paid by the report's date is refused, so a refund of one needs a new statement too.

Say that a contract for 12,000,000 pays a 10 percent advance on January 5. By June 30, work worth
6,000,000 is done, and its invoice is paid less 600,000 of the advance. In costs.csv, record the money
that was really paid:

    project,package,date,amount
    RING,1,2026-01-05,1200000
    RING,1,2026-06-30,5400000

In statements.csv, record the advance, and then what's left of it. Recovering it needs no credit.

    project,package,date,committed,incurred,advance
    RING,1,2026-01-05,12000000,0,1200000
    RING,1,2026-06-30,12000000,6000000,600000

| As of | Paid | Advance | Unpaid | Actual |
|-|-:|-:|-:|-:|
| January 5 | 1,200,000 | 1,200,000 | 0 | 0 |
| June 30 | 6,600,000 | 600,000 | 0 | 6,000,000 |

### Estimates
Early costs can be a poor guide. A package with a budget of 100,000,000 that has earned 1 percent and
spent 1,500,000 is forecast at 150,000,000. If you expect all of it to cost 100,500,000 in the end, say
so in its statement:

    project,package,date,committed,incurred,advance,estimate
    RING,2,2026-06-30,100000000,1500000,0,100500000

- An `estimate` *stands* if it's on the statement that counts, and is at least the package's Actual.
  **One that's below the Actual counts as a blank**, and isn't refused.
- One that stands is the package's Final cost, for every method, and even if it hasn't begun, is
  finished or is cancelled. It may be above or below the budget, and may expect an overrun so far to be
  won back.
- But **a Final cost is never below what's been paid, incurred or committed**. An estimate that stands
  below Paid or Committed gives way to the greater of those. To forecast less, record the credit or
  lower the statement's totals.
- **Repeat the estimate on each statement** for as long as you expect it. A blank goes back to the
  usual forecast, even if an earlier statement had an estimate. `0` is an estimate, and not a blank.
- Totals, Overrun, Final overrun, `--overrun-above` and the ranking use this Final cost. No index or
  date does, so a project with a poor CPI stays at risk or critical.

### Program names
A program's name has to be written one way. Two different names are refused, with both of their
lines, if they become equal when you:
- drop U+061C, U+200B to U+200F, U+202A to U+202E, U+2060 to U+2069 and U+FEFF,
- then take each run of spaces and no-break spaces (U+00A0) as one space, or as none at either end,
- and ignore the case of A to Z.

Other look-alikes, such as الطرق and الطـرق, stay separate programs. Plain spaces and tabs around a cell
aren't part of the name.

### Headings
In every file, headings are compared as programs' names are. Two that then name the same one of its
columns are refused. **Any other spelling, such as `estimates`, is another column, and is ignored.**
The estimates under it are then left out, with no warning.

### Change orders
For `percent`, `0/100` and `50/50`:
- The latest update earns its share of the budget as approved at the end of the update's own date,
  rounded down, but never more than the budget on the report's date. If that earlier budget was below
  zero, it earns nothing.
- A finished package that gains budget is under way again until it earns that too, and can go stale.
- A package's completion day is the day since which it has had a budget and earned all of it, judged
  at each day's end. So a cut to what's earned, or below, completes it on the day of approval.

The records can't tell a higher price from new work. By these three methods, either is earned only by
an update dated on or after its approval. `units` and `milestones` take their share of it at once,
and need their quantity or milestones edited for new work.

### Cancelled packages
A package of any method is cancelled if it once had a budget, and has none on the report's date. It's
judged as it stood on the last day that ended with its budget above zero.
- If it was complete then, with no month below zero, it *closed* on its completion day. Otherwise it
  closed on the next day, that of the cut. Its plan ended with its last month that was above zero.
- It counts only in a finished project, and only if no package that still has a budget was completed
  after it closed.
- If it counts, the project's finish is no earlier than its closing day. The due date is no earlier
  than that day or the end of its plan, whichever comes first, so cancelling in good time is no delay.
- A project with no budget left has no dates.
- A cancelled package owes no last statement. Work that was done since its last statement counts only
  once it's paid or stated.

It's the approval that moves a due date. Any approved budget for a later month does so, however small,
and so can excuse other work that was late.

## Reading the report
- **Budget** is the original budget plus approved changes. **Unapproved** is the changes that await
  a decision. **Planned** spreads each month's budget evenly over its days.
- **Claimed** is what the latest update would earn by `percent`, whatever the package's method.
- **Paid** is the sum of a package's costs. **Actual** is the greater of `incurred`, and Paid less the
  **Advance**. **Unpaid** is Actual plus the Advance, less Paid.
- **CPI** is earned over actual, and **SPI** is earned over planned. **SPI(t)** is the planned
  duration over the forecast one, and stays low when a late project is nearly done.
- **Final cost** is a package's estimate if that stands, or else its budget divided by its CPI, but
  never less than its Paid, its Actual or its **Committed**. A parent's amounts are the sums.
- Unless an estimate stands, a `50/50` package's Final cost is at least its Budget until it has earned
  all of that. But **the half that it earns at the start can still flatter the indexes**, both its own
  and those of the totals above it, and so the forecast finish too.
- **Finish** is forecast by earned schedule: if 60 days have earned what was planned for 30, the
  project takes twice as long. A lead is counted leaving out pauses, which are months with no budget.
  The forecast is that many calendar days before the due date, even if that falls in a pause. But it's
  never before the end of the last month in which one of the project's `effort` packages has an
  approved budget. A program finishes with its last project.
- **Health** follows the worst of the three indexes. Unfinished work that has missed its finish date
  is at least at risk. A program or the portfolio is judged by its own totals and its last due date,
  so it can be healthy while one of its projects is critical or overdue.
- A project, a program or the portfolio whose own Overrun is more than `--overrun-above` percent of
  its Budget is at least at risk, even if it hasn't started. The ranking says **forecast over
  budget**, unless it gives the CPI as a reason.
- A project, a program or the portfolio whose own Earned is above zero, and whose own Actual is zero,
  is at least at risk, since its cost can't be judged. The ranking says **no costs recorded**. Costs
  that are only partly missing can't be detected, and make the CPI look better than it is.
- A project that has begun is **stale** if it has no recent update, or if any package that's under
  way has none, apart from `effort`. Its program and the portfolio are then stale too.
- So it is if a package's statement is older than `--stale-after`, and the package is under way or was
  completed after that statement's date. This includes `effort`. The ranking says **no recent
  statement**. A statement isn't an update, and a package with none that counts owes none.
- **Troubled projects** are ranked critical, at risk and stale, and then by final overrun and delay.
- A **hidden overrun** has a CPI below `--at-risk-below`, inside a total whose CPI isn't. It's a
  package inside a summary or its project, or a project inside its program or the portfolio. It's
  listed once, inside the nearest such total, which may have no CPI yet.
- A package whose Overrun is more than `--overrun-above` percent of its Budget is listed in the same
  way, whatever the cause, and whatever its own CPI. Its Overrun so far may be zero or negative.
- **COSTS** and **PACKAGES COMMITTED ABOVE BUDGET** appear only if statements.csv is there, even with
  no rows. The second has the largest excess first, and shows Unapproved, so that a contract that was
  signed ahead of its approval can be seen.

## What's proved, and what's tested
The proofs cover the calculations between reading the files and printing the report. They hold
whenever a report is produced. That valid records get one, and aren't refused, is only tested. The
numbers in brackets are the rules in [NOTES.md](NOTES.md).

Working out dates is mostly only tested. SPI(t), health, staleness and the ranking use those dates, so
they're proved right only if the dates are.

### Proved
Amounts:
- Each project is in its program exactly once, and each package is under its parent exactly once.
  No row gets another's amounts or health. (1, 2)
- No package or total earns or claims more than its budget. (1)
- Each amount of a summary, a project, a program and the portfolio is exactly the sum of its
  children's. (2)
- A package's budget, in all and in each month, is its original budget plus the changes that were
  approved by the report's date.
- For every method, a package's Planned, Earned, Claimed, Unapproved, Paid, Advance, Unpaid, Actual,
  Committed and Final cost are exactly as described above and in NOTES.md. The statement that counts
  is its latest by the report's date.
- On every row, Paid less Advance plus Unpaid is exactly Actual. Paying a package up to its Unpaid
  leaves its Actual as it was. (12)
- A final cost is never less than what's been paid, incurred or committed, whatever is estimated.
  Unless an estimate stands, a package's final overrun is at least any overrun that it has so far. (6)
- Unless an estimate stands, a `50/50` package that hasn't earned its whole budget never forecasts a
  saving. (6)

What a record can't change:
- A change that isn't approved by the report's date alters no amount but Unapproved, and no index,
  date, staleness or health. (3)
- Approving a change doesn't alter what an earlier update claimed, or what it earned by `percent`,
  `0/100` or `50/50`, except to hold it down to a smaller budget. If a report for the update's own
  day would be refused, this is only tested. (8)
- No statement changes a package's Budget, Planned, Earned, Claimed, Unapproved or Paid. With none,
  its Actual is its Paid. (13)
- An estimate changes none of a package's amounts but its final cost and final overrun. (13)

Indexes and health:
- CPI and SPI are the exact ratios of the summed amounts, and SPI(t) is that of the durations. (4)
- A project is stale exactly when the rules above say so. It's then marked STALE and isn't healthy,
  and the same goes for its program and the portfolio. (5)
- Health follows the rules above, from the row's own amounts, dates and staleness. A project, a
  program or the portfolio is at least at risk if its final overrun is more than `--overrun-above`
  percent of its budget, or if it has earned value and no actual cost. (11, 14)

Finish dates:
- A project, a program or the portfolio that hasn't earned its whole budget is unfinished, with a
  finish after the report's date. (10)
- A finished project's finish is never before the day on which any of its cancelled packages closed.
  Finding those packages and days is only tested. (9)
- An unfinished project's finish is never before the end of any month in which one of its `effort`
  packages has an approved budget. (10)
- Earned schedule forecasts a finish that's N days early only if the project has earned all that's
  planned by a day that's at least N budgeted days after the report's date. Finding the budgeted days,
  and carrying that forecast to the project's row, are only tested. (10)

Lists:
- The ranking has each critical, at-risk or stale project once, and no other, in the order above.
- The hidden overruns are exactly the packages and projects that the rules above describe, with the
  largest overrun so far first. A summary with a poor CPI always holds a package with a poor CPI. (7)
- A package that's forecast more than `--overrun-above` percent over its budget is always among them,
  if its project or any summary above it has a CPI that isn't poor. (7)
- The last two lists have exactly the packages that claim more than they've earned, and those that are
  committed above their budgets, with the largest gap or excess first.

### Only tested
- Reading the options and the files, and giving each row to its project or package.
- That a column of blank estimates gives the same report as no such column. (13)
- Refusing a second spelling of a program's name, and matching headings to columns.
- Dates: the day on which a package was completed, a project's start and due dates, the day that's
  forecast for its finish, and that completed work is shown as finished, and since when.
- That statements and estimates move no Due, Finish or SPI(t). (13)
- The ranking's reasons, the order of ties, and the names.
- That the total beside a hidden overrun is the nearest one above it with a healthy CPI.
- Printing: which sections appear, which figure goes under which heading, the subtractions that give
  the overruns, Days late, Gap and Excess, the digits of each figure, the words CRITICAL and AT RISK,
  the indent that shows a row's parent, and keeping each cell in its column, even beside Arabic.
- The messages and exit codes.

Five tests compare every word of the report with a separate model. They use generated portfolios,
each day of a package's generated updates and approvals, codes and names in Arabic, and portfolios
that are drawn on the edges of the rules, such as an update that's one day too old. One of them fails
if any of its listed edges is met fewer than ten times. A script runs 20,000 packages and 2 million
rows, which takes about a second and 400 MB. With 720,000 statements, it takes 1.5 seconds and 580 MB.

### Checked on every run
- A sum or a forecast that doesn't fit is refused, even a sum of unapproved changes.
- A breakdown is refused if any of its rows can't be reached from the top. The proof that no package
  is left out rests on that check.
