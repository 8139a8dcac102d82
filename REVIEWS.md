# Reviews

## 2027-01-08, at e2484d6
One bug, in reading a header, and seven gaps for the owner to decide.

### What was tried
- 4,000 generated projects, with every method, cuts, cancellations, statements and estimates, against
  a separate model. The amounts, staleness, due dates and finished projects' dates all agreed. A
  forecast finish was checked only against its lower limits, and in a few cases by hand.
- Odd amounts, dates, headings and names; each separator; quotes, line ends and byte-order marks; a
  file that's empty, doubled, cut short or a link; the options' edges; and the years 1900 and 9999.
- 100,000 packages in one project, 1,000 levels down, and in as many projects. Each took under 4 s.

The cases below start from this folder, with README.md's headers, and run with `--as-of 2026-01-31`
unless they say otherwise. changes.csv and milestones.csv have no rows. P is healthy, with a Budget and
a Final cost of 2,000.

    projects.csv    G,P,
    breakdown.csv   P,1,,,percent,
    budgets.csv     P,1,2026-01,1000
                    P,1,2026-02,1000
    progress.csv    P,1,2026-01-31,50,
    costs.csv       P,1,2026-01-31,1000

### Bug: an invisible character in the heading `estimate` drops every estimate
**Input.** Add this file. Its last heading is followed by a right-to-left mark (U+200F), as text that's
pasted from an Arabic document may be. On screen it reads `estimate`.

    printf 'project,package,date,committed,incurred,advance,estimate\342\200\217\n' > statements.csv
    printf 'P,1,2026-01-31,0,0,0,5000\n' >> statements.csv

**Right answer.** A Final cost of 5,000, with P at risk and ranked as `forecast over budget`, as it is
without the mark. A refusal at line 1 would do too, and is what the same mark gets after `advance`.
README.md says that other columns are ignored, but a user can't see that this is another column. The
owner has already called it a fault when these characters silently split a program.

**What it did.** It exits with 0 and no warning. The Final cost is 2,000, and P is healthy and unranked.
An estimate of `-1` isn't refused either. The same happens with U+200E before the heading, or a no-break
space (U+00A0) after it.

### Gaps for the owner to decide
Each follows README.md or NOTES.md, so none is counted as a bug. Each could mislead, with no warning.

1. **An estimate that spending has passed makes the remaining work free.** Change the cost to 2200, and
   add the statement `P,1,2026-01-05,0,0,0,2100`. With half of the work left, the Final cost is the 2,200
   that's already spent. With no estimate it's 4,400. P, with a CPI of 0.45, now ranks below a like
   project with 0.83. Should such an estimate be flagged, or give way to the usual forecast? This bears
   on the open question in NOTES.md.
2. **An estimated overrun can stay hidden in a healthy total.** Take two packages that are half done, on
   plan and at cost, with budgets of 1,000 and 20,000. Estimate the first at 3,000. The project is healthy
   and all four lists say `None.`, since hidden overruns go by CPI alone. Only `--detail` names the
   package. Should a list name it, as SPEC.md wants hidden overruns exposed?
3. **The estimate of a package that hasn't begun never ages.** Budget 1,000 for June 2026, with no
   progress or costs, estimate 1,200 on 2025-01-01, and approve 5,000 more for July on 2026-01-01. The
   report forecasts a saving of 4,800, and nothing is stale. Should an approval call for a new estimate?
4. **An approval can still erase an overrun by `units`.** A package has installed its whole quantity for
   8,000, against a budget of 6,000, and is CRITICAL. Approve 3,000 for October on February 1. That day's
   report has it healthy, and finished 273 days early. README.md says to edit the quantity, but nothing
   prompts that. Should such packages be listed?
5. **Costs that are partly missing flatter the report.** With the cost row cut short to
   `P,1,2026-01-31,10`, P is healthy, with a CPI of 100 and a Final cost of 20. Two ditto marks (`"`) typed
   into a column of notes join their rows, and the second payment is lost. Beside a package with costs,
   a finished one with none gives a healthy CPI of 2.00. Should a very high CPI, or a package with earned
   value and no costs, be listed?
6. **`effort` can hide work that never started.** Plan 1,000 of `effort` for each month of 2026, paid to
   plan, and a `percent` package of 500 for January that still reports 0. On November 30 the project is
   healthy, and no list names the package. Should overdue packages be listed?
7. **Two other slips in the files pass unnoticed.** Between tabs or bars, `250.000` is read as 250 riyals,
   though it's refused between semicolons. And a column headed `estimates` or `estimate (SAR)` is ignored,
   as is `Statements.csv` where the case of a file's name matters. Should these be refused?

## 2027-01-08, a second review, at a7cbfe7
One bug, in a forecast finish, and seven more gaps. The code hasn't changed, so the bug above is open too.

### What was tried
- What the first review's model left out: forecast finishes, SPI(t), health, and the ranking with its
  reasons. 4,800 generated projects of `percent` packages, with pauses and shuffled rows, agreed with a
  separate model. It took its formula from the code, so the forecast's sense was judged by hand.
- 43,000 lines of those reports, with Arabic codes, names and digits, through FriBidi. No cell changed
  places.
- Odd folder names and paths, a dangling link, line breaks inside cells, and the line that a refusal names.
- 300,000 milestones, 100,000 statements or 97,200 months in one package; 100,000 programs; 100,000
  packages in the lists; and a sheet with 16,384 columns or a million empty rows. Each took under 1 s.

The cases start from the first review's folder and date. Where one has a package 2, add
`P,2,,,percent,` to breakdown.csv, unless it names another method.

### Bug: a pause in the plan turns a lead of 28 days into a finish a year early
**Input.** Add a second phase a year later, with the budget `P,2,2027-02,1000`. Change package 1's
progress to 100 and its cost to 2000. It's done 28 days early, and package 2 hasn't begun.

**Right answer.** A finish about 28 days before the due date of 2027-02-28. NOTES.md says that "a project
that's ahead keeps its lead without widening it". With 99 percent, the report does say 2027-02-01, 27
days early. So does the next day's report on the very same files.

**What it did.** P, its program and the portfolio finish on 2026-02-28, with Days late of -365 and an
SPI(t) of 7.18. That's eleven months before the only work that's left has any budget. Health is the same
either way. The lead is 28 days if only months with a budget are counted, but Days late and SPI(t) are
given in calendar days.

### Gaps for the owner to decide
None is counted as a bug, since each follows a stated rule or could fairly be wanted.

8. **Starting a `50/50` package can clear a critical project.** Change the progress to 10, and budget
   10,000 for February in a `50/50` package 2. P is CRITICAL, and forecast 8,000 over. Now let package 2
   report 0.01 percent and a cost of 1. Its Final cost is 2, and P is healthy, unranked and forecast to
   save 1,998. Package 1 is still listed as a hidden overrun. Should an unfinished `50/50` package be
   forecast at no less than its budget?
9. **Earning nothing is forecast better than earning a little.** Change the progress to 0. P is forecast
   1,000 over and 31 days late. A like project that got 20 percent for the same money is 3,000 over and
   88 days late, and ranks as the worse one. Should spending with nothing earned rank first?
10. **Work that's overdue during a pause never gets later.** Change the cost to 1900, add the update
    `P,1,2027-01-31,95,`, and report on that day. P is CRITICAL and 357 days late. Add the budget
    `P,2,2027-02,1000`, and it's healthy and 4 days late, though package 1 is eleven months overdue.
    As in gap 6, should overdue packages be listed?
11. **Repeating an old percent earns a share of new work.** With a progress of 25, P is CRITICAL. On
    February 1, approve 4,000 for June and report 25 again. That day, Earned goes from 500 to 1,500 with
    no more cost, and P is healthy. Should an unchanged percent after an approval be pointed out?
12. **Moving a past month's budget erases a delay without trace.** On June 30, with 50 reported again, P is
    CRITICAL and 285 days late. Approve a change that day that moves February's 1,000 to July. P is
    healthy and 0 days late, and nothing shows that its plan changed. Should the first due date be shown?
13. **More slips in the files pass unnoticed.** The row `P,C1,1,2026-02,500,approved,2026-01-01` is refused
    if it's there twice, but adds 1,000 to the budget if one `C1` is followed by U+200F. A milestone or a
    project can be doubled the same way. And under a header with one more column, the cost
    `P,1,2026-01-31,1,500` is read as 1 riyal. Should codes be checked as programs' names are?
14. **Some invisible characters are printed as `�`.** An Arabic name between U+202B and U+202C, as pasted
    text may be, gets one on each side. A line break in a name gets one too. Should they be left out?

README.md says that "work that has missed its finish date is at least at risk". That holds only while
it's unfinished: with 100 percent on March 3, P is 3 days late and healthy. The owner's cases have a
healthy program that finished a day late, so it's the sentence that needs the word "unfinished".
