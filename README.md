# evm: an earned value portfolio report

evm is a command for a ministry's project office, which hears cheerful claims of progress from dozens
of projects. It reads their budgets, progress and costs from CSV files, and reports what each project
has really achieved for its money. It forecasts final costs and finish dates, ranks the troubled
projects, and exposes overruns that are hidden inside healthy totals.

## What earned value is
Spending alone doesn't show how work is going, since a project that's under budget may simply be late.
So the report compares three amounts:
- **Planned** is the budget for the work that should be done by now.
- **Earned**, or earned value, is the budget for the work that really is done.
- **Actual** is what that work has cost.

Say that a road has a budget of 1,000 riyals, and should be half built by today. It's 40 percent built,
at a cost of 500. Its Planned is 500, its Earned is 400 and its Actual is 500.

Earned divided by Actual is the cost performance index, or **CPI**. Earned divided by Planned is the
schedule performance index, or **SPI**. An index below 1 is bad news, and here both are 0.80. If the
rest of the road goes the same way, its final cost will be 1,250.

These amounts are worked out for each *work package*, which is a piece of a project with its own budget.
Packages may be grouped in *summaries*. They add up to projects, projects add up to programs, and
programs add up to the portfolio.

## An example
The folder [example/](example) holds the records of five projects. Run these commands from the top of
this repository, to build the program and report on the end of 2026:

    stet build -o tmp/evm
    tmp/evm example --as-of 2026-12-31

The report begins with each project's performance and forecast. These two lists follow:

    TROUBLED PROJECTS, WORST FIRST
               Health    Final overrun  Days late  Why
    1. WADI    CRITICAL   3,480,000.00         25  CPI 0.76; SPI 0.69; SPI(t) 0.83
    2. DATA    AT RISK       92,593.52         10  SPI 0.90; SPI(t) 0.90
    3. PERMIT  STALE       -100,000.00          0  no recent update for package 1

    OVERRUNS HIDDEN INSIDE TOTALS WITH A HEALTHY CPI
              Inside  Total's CPI  Own CPI  Overrun so far  Final overrun  Name
    RING 1.2  RING 1         1.00     0.68    1,800,000.00   3,600,000.00  Drainage
    WADI      Roads          0.97     0.76    1,380,000.00   3,480,000.00  Wadi Hanifah bridge

WADI is the worst project. It gets 0.76 riyals of work for each riyal that it spends, and is forecast to
end 3,480,000 over budget and 25 days late. PERMIT's figures look good, but one of its packages hasn't
reported lately, so it's called stale and not healthy. RING is healthy as a whole, but its drainage has
already cost 1,800,000 more than it has earned, and a saving on its paving hides that.

Add `--detail` to see every summary and package too. [test/example.txt](test/example.txt) has that
whole report.

## Running the monthly report
1. Keep your records in one folder, in the files that the next section describes. You can start from a
   copy of the example.
2. Add the month's progress and costs, and any new changes, achieved milestones and statements. Keep the
   rows of earlier months. Even a finished project needs a recent update, or it's ranked as stale until
   you take it out of the files.
3. Run `tmp/evm FOLDER --as-of DATE` with the last day of the month. If there's a mistake in the records,
   it says what's wrong and prints no report, so mend that and run it again.
4. Read the troubled projects first, and then the lists below them.

| Option | Meaning |
|-|-|
| `--as-of DATE` | Report as at the end of this day. Records with a later date don't count yet. It's required. |
| `--detail` | List every summary and work package too. |
| `--stale-after DAYS` | An update or a statement older than this is stale. The default is 35. |
| `--at-risk-below INDEX` | An index below this is at risk. The default is 0.95. |
| `--critical-below INDEX` | An index below this is critical. The default is 0.85. |
| `--overrun-above PERCENT` | A final overrun of more than this percent of the budget is at risk, and in a package may be a hidden overrun. It's a whole number from 0 to 1000, and the default is 10. |

The command exits with 0 after a report, however troubled. It exits with 1 for a mistake in the records, with
2 for a bad option or a file that can't be read, and with 3 if output was lost.

## The files
The folder needs the first seven of these files, and may have statements.csv. Each is in UTF-8, and has
its header even if it has no rows. Other columns are ignored. Amounts are in Saudi riyals, such as
`1250000.50`. Dates are Gregorian, such as `2026-12-31`, and a month is written `2026-12`.

| File | Columns | What it holds |
|-|-|-|
| projects.csv | program, project, name | Each project has one row. |
| breakdown.csv | project, code, parent, name, method, quantity | A row with a method is a work package, and one without is a summary. A top row has no parent. |
| budgets.csv | project, package, month, amount | This is the original approved budget. |
| changes.csv | project, change, package, month, amount, status, approved_on | A change order alters the budget once it's approved, and may have several rows. Its status is `approved`, `pending` or `rejected`. A cut is negative. |
| milestones.csv | project, package, milestone, weight, achieved_on | Weights are relative, and needn't add up to 100. |
| progress.csv | project, package, date, percent, installed | Each row is an *update*, which gives a package's totals to date. Nothing in another file counts as one. |
| costs.csv | project, package, date, amount | Each payment has a row, and so does an advance. A credit is negative. |
| statements.csv | project, package, date, committed, incurred, advance, estimate | A [statement](#statements) gives a package's contracts and costs as totals on that date. None is negative. Only `estimate` may be blank, or have no column. |

A package's method is the agreed way to measure how much of its budget it has earned.

| Method | A package earns |
|-|-|
| `0/100` | nothing until it reports 100 percent |
| `50/50` | half of its budget once it reports any progress, and the rest at 100 percent |
| `percent` | the percent that it reports |
| `units` | the share of its `quantity` that's `installed`. Other methods leave those two blank. |
| `milestones` | the share of its milestones' weight that's been achieved |
| `effort` | whatever was planned (level of effort) |

## Reading the report
### Amounts
- **Budget** is the original budget plus approved changes. **Unapproved** is the changes that await
  a decision. **Planned** spreads each month's budget evenly over its days.
- **Claimed** is what the latest update would earn by `percent`, whatever the package's method.
- **Paid** is the sum of a package's costs, and with no statement it's also the **Actual**. With one,
  Actual is the greater of `incurred`, and Paid less the **Advance**. **Unpaid** is Actual plus the
  Advance, less Paid.
- **Final cost** is a package's budget divided by its CPI, unless it has an [estimate](#estimates) that
  stands. It's never less than the package's Paid, its Actual or its **Committed**. Unless an estimate
  stands, a `50/50` package's Final cost is also at least its Budget until it has earned all of that.
- **Overrun**, or **Final overrun**, is Final cost less Budget. **Overrun so far** is Actual less Earned.
- A parent's amounts are the sums of its children's, and its CPI and SPI come from those sums.

### Dates
- **Due** is the end of a project's plan, and **Days late** is how long after that it finishes.
- **Finish** is forecast by earned schedule: if 60 days have earned what was planned for 30, the
  project takes twice as long. A program finishes with its last project.
- A project that's ahead keeps its lead without widening it. The lead leaves out pauses, which are
  months with no budget. The forecast is that many calendar days before the due date, even if that
  falls in a pause.
- A forecast is never before the end of the last month in which one of the project's `effort` packages
  has an approved budget.
- **SPI(t)** is the planned duration over the forecast one. Unlike SPI, it stays low when a late project
  is nearly done.

### Health
- **Health** follows the worst of CPI, SPI and SPI(t). A program or the portfolio is judged by its own
  totals and its last due date, so it can be healthy while one of its projects is critical or overdue.
- A project, a program or the portfolio is at least at risk in three more cases:
  - It's unfinished, and has missed its finish date.
  - Its own Overrun is more than `--overrun-above` percent of its Budget, even if it hasn't started. The
    ranking says **forecast over budget**, unless it gives the CPI as a reason.
  - Its own Earned is above zero and its own Actual is zero, so its cost can't be judged. The ranking
    says **no costs recorded**.
- A project that has begun is **stale** if it has no recent update, or if any package that's under
  way has none, apart from `effort`.
- A project is also stale if a package's statement is older than `--stale-after`, and the package is
  under way or finished after that statement's date. This includes `effort`. The ranking says **no
  recent statement**. A package with no statement that counts owes none.
- A stale project makes its program and the portfolio stale too. A row that's stale and also at risk or
  critical shows both.

### Lists
- **Troubled projects** are ranked critical, at risk and stale, and then by final overrun and delay.
- A **hidden overrun** has a CPI below `--at-risk-below`, inside a total whose CPI isn't. It's a
  package inside a summary or its project, or a project inside its program or the portfolio. It's
  listed once, inside the nearest such total, which may have no CPI yet.
- A package whose Overrun is more than `--overrun-above` percent of its Budget is listed in the same
  way, whatever the cause, and whatever its own CPI. Its Overrun so far may be zero or negative.
- **Progress claimed but not earned** lists each package whose Claimed is above its Earned, with the
  largest gap first.
- **COSTS** and **PACKAGES COMMITTED ABOVE BUDGET** appear only if statements.csv is there, even with
  no rows. The second has the largest excess first, and shows Unapproved, so that a contract that was
  signed ahead of its approval can be seen.

## Known limits
The report gives no warning of any of these.

**Forecasts and health can look better than they are.**
- The estimate of a package that hasn't begun never ages, and the report doesn't point out an estimate
  that no longer stands.
- An approval earns value by `units` or `milestones` at once, and by `percent` once the old percent is
  repeated, though no more work was done.
- Costs that are partly missing flatter the CPI.
- An overdue package is in no list, and `effort` or a later phase can keep its project healthy.
- Earning nothing can be forecast better than earning a little for the same money.
- Moving a past month's budget to a later month erases a delay without trace. Any approved budget for a
  later month moves the due date, however small it is.
- The half that a `50/50` package earns by starting can flatter its indexes, those of the totals above it
  and the forecast finish. If it's then cut to what it has earned, it's finished, and can show a saving.

**Some text is misread or misprinted.**
- Two ditto marks (`"`) in a column of notes join their rows, so a payment can be lost.
- Between tabs or bars, `250.000` is read as 250. Under a header with a spare column, `1,500` is read as 1.
- A file named `Statements.csv` may be ignored. So is a column headed `estimates`, with all that's in it.
- Codes that differ only by case or an invisible mark are different codes, so a row can count twice.
- Some invisible characters, and line breaks, are printed as U+FFFD, the replacement character.

## What's proved, and what's tested
The compiler checks a proved rule for every possible input, while a test tries only some inputs. Run
`stet prove --thorough` to check the proofs, and `stet test --thorough --scripts` to run the tests.

The proofs cover the calculations between reading the files and printing the report. They hold
whenever a report is produced. That valid records get one, and aren't refused, is only tested. The
numbers in brackets are the rules in [NOTES.md](NOTES.md).

Working out dates is mostly only tested. SPI(t), health, staleness and the ranking use those dates, so
they're proved right only if the dates are.

### Proved

#### Amounts
- Each project is in its program exactly once, and each package is under its parent exactly once.
  No row gets another's amounts or health. (1, 2)
- No package or total earns or claims more than its budget. (1)
- Each amount of a summary, a project, a program and the portfolio is exactly the sum of its
  children's. (2)
- A package's budget, in all and in each month, is its original budget plus the changes that were
  approved by the report's date.
- For every method, a package's Planned, Earned, Claimed, Unapproved, Paid, Advance, Unpaid, Actual,
  Committed and Final cost are exactly as this page and NOTES.md describe them. The statement that
  counts is its latest by the report's date.
- On every row, Paid less Advance plus Unpaid is exactly Actual. Paying a package up to its Unpaid
  leaves its Actual as it was. (12)
- A final cost is never less than what's been paid, incurred or committed, whatever is estimated.
  Unless an estimate stands, a package's final overrun is at least any overrun that it has so far. (6)
- Unless an estimate stands, a `50/50` package that hasn't earned its whole budget never forecasts a
  saving. (6)

#### What a record can't change
- A change that isn't approved by the report's date alters no amount but Unapproved, and no index,
  date, staleness or health. (3)
- Approving a change doesn't alter what an earlier update claimed, or what it earned by `percent`,
  `0/100` or `50/50`, except to hold it down to a smaller budget. If a report for the update's own
  day would be refused, this is only tested. (8)
- No statement changes a package's Budget, Planned, Earned, Claimed, Unapproved or Paid. With none,
  its Actual is its Paid. (13)
- An estimate changes none of a package's amounts but its final cost and final overrun. (13)

#### Indexes and health
- CPI and SPI are the exact ratios of the summed amounts, and SPI(t) is that of the durations. (4)
- A project is stale exactly when the rules above say so. It's then marked STALE and isn't healthy,
  and the same goes for its program and the portfolio. (5)
- Health follows the rules above, from the row's own amounts, dates and staleness. A project, a
  program or the portfolio is at least at risk if its final overrun is more than `--overrun-above`
  percent of its budget, or if it has earned value and no actual cost. (11, 14)

#### Finish dates
- A project, a program or the portfolio that hasn't earned its whole budget is unfinished, with a
  finish after the report's date. (10)
- A finished project's finish is never before the day on which any of its cancelled packages closed.
  Finding those packages and days is only tested. (9)
- An unfinished project's finish is never before the end of any month in which one of its `effort`
  packages has an approved budget. (10)
- Earned schedule forecasts a finish that's N days early only if the project has earned all that's
  planned by a day that's at least N budgeted days after the report's date. Finding the budgeted days,
  and carrying that forecast to the project's row, are only tested. (10)

#### Lists
- The ranking has each critical, at-risk or stale project once, and no other, in the order above.
- The hidden overruns are exactly the packages and projects that the rules above describe, with the
  largest overrun so far first. A summary with a poor CPI always holds a package with a poor CPI. (7)
- A package that's forecast more than `--overrun-above` percent over its budget is always among them,
  if its project or any summary above it has a CPI that isn't poor. (7)
- The last two lists have exactly the packages that claim more than they've earned, and those that are
  committed above their budgets, with the largest gap or excess first.

### Only tested
- Tests alone cover reading the options and the files, and giving each row to its project or package.
  That includes matching headings to columns, and refusing a second spelling of a program's name.
- They check the day on which a package finished, a project's start and due dates, and the day that's
  forecast for its finish. They also check that finished work is shown as finished, and since when.
- They check that statements and estimates move no Due, Finish or SPI(t), and that a column of blank
  estimates gives the same report as no such column. (13)
- In the lists, they check the ranking's reasons, the order of ties and the names, and that the total
  beside a hidden overrun is the nearest one above it with a healthy CPI.
- Printing is only tested. That covers which sections appear, which figure goes under which heading, the
  subtractions that give the overruns, Days late, Gap and Excess, the digits of each figure, the words
  CRITICAL and AT RISK, the indent that shows a row's parent, and keeping each cell in its column, even
  beside Arabic.
- The messages and exit codes are only tested too.

Five tests compare every word of the report with a separate model. They use generated portfolios,
each day of a package's generated updates and approvals, codes and names in Arabic, and portfolios
that are drawn on the edges of the rules, such as an update that's one day too old. One of them fails
if any of its listed edges is met fewer than ten times. A script runs 20,000 packages and 2 million
rows, which takes under two seconds and about 400 MB. With 720,000 statements, it takes under three
seconds and about 580 MB.

### Checked on every run
- A sum or a forecast that doesn't fit is refused, even a sum of unapproved changes.
- A breakdown is refused if any of its rows can't be reached from the top. The proof that no package
  is left out rests on that check.

## Finer points
### Statements
Payments lag behind the work, or run ahead of it. A statement gives a package's three totals:
- `committed` is the full price of its signed contracts.
- `incurred` is the cost of all its work done, paid or not.
- `advance` is the part of its payments that's an advance not yet recovered.

Its latest statement by the report's date counts, even if it's lower. With none, all three are zero.
So **an advance counts as a cost until a statement shows it**, and **a commitment stands until a
statement lowers it**, even if the package is finished or cancelled. An advance that's above what's
been paid by the report's date is refused, so a refund of one needs a new statement too.

Say that a contract for 12,000,000 pays a 10 percent advance on January 5. By June 30, work worth
6,000,000 is done, and its invoice is paid less 600,000 of the advance. In costs.csv, record the money
that was really paid:

    project,package,date,amount
    RING,1,2026-01-05,1200000
    RING,1,2026-06-30,5400000

In statements.csv, record the advance, and then what's left of it. Recovering it needs no credit.

    project,package,date,committed,incurred,advance
    RING,1,2026-01-05,12000000,0,1200000
    RING,1,2026-06-30,12000000,6000000,600000

| As of | Paid | Advance | Unpaid | Actual |
|-|-:|-:|-:|-:|
| January 5 | 1,200,000 | 1,200,000 | 0 | 0 |
| June 30 | 6,600,000 | 600,000 | 0 | 6,000,000 |

### Estimates
Early costs can be a poor guide. A package with a budget of 100,000,000 that has earned 1 percent and
spent 1,500,000 is forecast at 150,000,000. If you expect all of it to cost 100,500,000 in the end, say
so in its statement:

    project,package,date,committed,incurred,advance,estimate
    RING,2,2026-06-30,100000000,1500000,0,100500000

- An `estimate` *stands* if it's on the statement that counts, and is at least the package's Actual.
  **One that's below the Actual counts as a blank**, and isn't refused.
- One that stands is the package's Final cost, for every method, and even if it hasn't begun, is
  finished or is cancelled. It may be above or below the budget, and may expect an overrun so far to be
  won back.
- But **a Final cost is never below what's been paid, incurred or committed**. An estimate that stands
  below Paid or Committed gives way to the greater of those. To forecast less, record the credit or
  lower the statement's totals.
- **Repeat the estimate on each statement** for as long as you expect it. A blank goes back to the
  usual forecast, even if an earlier statement had an estimate. `0` is an estimate, and not a blank.
- Totals, Overrun, Final overrun, `--overrun-above` and the ranking use this Final cost. No index or
  date does, so a project with a poor CPI stays at risk or critical.

### Change orders
These rules hold for the methods `percent`, `0/100` and `50/50`:
- The latest update earns its share of the budget as approved at the end of the update's own date,
  rounded down, but never more than the budget on the report's date. If that earlier budget was below
  zero, it earns nothing. So a cut holds an update down only until the budget is restored.
- A finished package that gains budget is under way again until it earns that too, and can go stale.
- A package finished on the day since which it has had a budget and earned all of it, judged at each
  day's end. So a cut to what's earned, or below, finishes it on the day of approval.

The records can't tell a higher price from new work. By these three methods, either is earned only by
an update dated on or after its approval. `units` and `milestones` take their share of it at once,
and need their quantity or milestones edited for new work.

### Cancelled packages
A package of any method is cancelled if it once had a budget, and has none on the report's date. It's
judged as it stood on the last day that ended with its budget above zero.
- If it was finished then, with no month below zero, it *closed* on the day that it finished. Otherwise
  it closed on the day of the cut. Its plan ended with its last month that was above zero.
- It counts only in a finished project, and only if no package that still has a budget finished
  after it closed.
- If it counts, the project's finish is no earlier than its closing day. The due date is no earlier
  than that day or the end of its plan, whichever comes first, so cancelling in good time is no delay.
- A project with no budget left has no dates.
- A cancelled package owes no last statement. Work that was done since its last statement counts only
  once it's paid or stated.

### Program names
A program's name has to be written one way. Two different names are refused, with both of their
lines, if they become equal when you:
- drop U+061C, U+200B to U+200F, U+202A to U+202E, U+2060 to U+2069 and U+FEFF,
- then take each run of spaces and no-break spaces (U+00A0) as one space, or as none at either end,
- and ignore the case of A to Z.

Other look-alikes, such as الطرق and الطـرق, stay separate programs. Plain spaces and tabs around a cell
aren't part of the name.

### Headings
In every file, headings are compared as programs' names are. Two that then name the same one of its
columns are refused. Any other spelling is another column, and is ignored.
