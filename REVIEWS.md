# Reviews

## 2027-01-08, at e2484d6
One bug, in reading a header, and seven gaps for the owner to decide.

### What was tried
- 4,000 generated projects, with every method, cuts, cancellations, statements and estimates, against
  a separate model. The amounts, staleness, due dates and finished projects' dates all agreed. A
  forecast finish was checked only against its lower limits, and in a few cases by hand.
- Odd amounts, dates, headings and names; each separator; quotes, line ends and byte-order marks; a
  file that's empty, doubled, cut short or a link; the options' edges; and the years 1900 and 9999.
- 100,000 packages in one project, 1,000 levels down, and in as many projects. Each took under 4 s.

The cases below start from this folder, with README.md's headers, and run with `--as-of 2026-01-31`
unless they say otherwise. changes.csv and milestones.csv have no rows. P is healthy, with a Budget and
a Final cost of 2,000.

    projects.csv    G,P,
    breakdown.csv   P,1,,,percent,
    budgets.csv     P,1,2026-01,1000
                    P,1,2026-02,1000
    progress.csv    P,1,2026-01-31,50,
    costs.csv       P,1,2026-01-31,1000

### Bug: an invisible character in the heading `estimate` drops every estimate
**Input.** Add this file. Its last heading is followed by a right-to-left mark (U+200F), as text that's
pasted from an Arabic document may be. On screen it reads `estimate`.

    printf 'project,package,date,committed,incurred,advance,estimate\342\200\217\n' > statements.csv
    printf 'P,1,2026-01-31,0,0,0,5000\n' >> statements.csv

**Right answer.** A Final cost of 5,000, with P at risk and ranked as `forecast over budget`, as it is
without the mark. A refusal at line 1 would do too, and is what the same mark gets after `advance`.
README.md says that other columns are ignored, but a user can't see that this is another column. The
owner has already called it a fault when these characters silently split a program.

**What it did.** It exits with 0 and no warning. The Final cost is 2,000, and P is healthy and unranked.
An estimate of `-1` isn't refused either. The same happens with U+200E before the heading, or a no-break
space (U+00A0) after it.

### Gaps for the owner to decide
Each follows README.md or NOTES.md, so none is counted as a bug. Each could mislead, with no warning.

1. **An estimate that spending has passed makes the remaining work free.** Change the cost to 2200, and
   add the statement `P,1,2026-01-05,0,0,0,2100`. With half of the work left, the Final cost is the 2,200
   that's already spent. With no estimate it's 4,400. P, with a CPI of 0.45, now ranks below a like
   project with 0.83. Should such an estimate be flagged, or give way to the usual forecast? This bears
   on the open question in NOTES.md.
2. **An estimated overrun can stay hidden in a healthy total.** Take two packages that are half done, on
   plan and at cost, with budgets of 1,000 and 20,000. Estimate the first at 3,000. The project is healthy
   and all four lists say `None.`, since hidden overruns go by CPI alone. Only `--detail` names the
   package. Should a list name it, as SPEC.md wants hidden overruns exposed?
3. **The estimate of a package that hasn't begun never ages.** Budget 1,000 for June 2026, with no
   progress or costs, estimate 1,200 on 2025-01-01, and approve 5,000 more for July on 2026-01-01. The
   report forecasts a saving of 4,800, and nothing is stale. Should an approval call for a new estimate?
4. **An approval can still erase an overrun by `units`.** A package has installed its whole quantity for
   8,000, against a budget of 6,000, and is CRITICAL. Approve 3,000 for October on February 1. That day's
   report has it healthy, and finished 273 days early. README.md says to edit the quantity, but nothing
   prompts that. Should such packages be listed?
5. **Costs that are partly missing flatter the report.** With the cost row cut short to
   `P,1,2026-01-31,10`, P is healthy, with a CPI of 100 and a Final cost of 20. Two ditto marks (`"`) typed
   into a column of notes join their rows, and the second payment is lost. Beside a package with costs,
   a finished one with none gives a healthy CPI of 2.00. Should a very high CPI, or a package with earned
   value and no costs, be listed?
6. **`effort` can hide work that never started.** Plan 1,000 of `effort` for each month of 2026, paid to
   plan, and a `percent` package of 500 for January that still reports 0. On November 30 the project is
   healthy, and no list names the package. Should overdue packages be listed?
7. **Two other slips in the files pass unnoticed.** Between tabs or bars, `250.000` is read as 250 riyals,
   though it's refused between semicolons. And a column headed `estimates` or `estimate (SAR)` is ignored,
   as is `Statements.csv` where the case of a file's name matters. Should these be refused?
