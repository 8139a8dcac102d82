#!/bin/sh
# Runs the built program on one package that gains budget and reports it done on each of 336,000
# days. It finished on the first of them, so every day's budget has to be looked up.
set -e

printf 'program,project,name\nG,P,\n' > projects.csv
printf 'project,code,parent,name,method,quantity\nP,1,,,percent,\n' > breakdown.csv
echo 'project,package,month,amount' > budgets.csv
echo 'project,package,milestone,weight,achieved_on' > milestones.csv
echo 'project,package,date,amount' > costs.csv
awk 'BEGIN {
  print "project,change,package,month,amount,status,approved_on" > "changes.csv"
  print "project,package,date,percent,installed" > "progress.csv"
  for (day = 28; day >= 1; day--)
    for (month = 0; month < 12000; month++) {
      date = sprintf("%d-%02d-%02d", 2026 + int(month / 12), month % 12 + 1, day)
      print "P,CO-" date ",1,2026-01,1,approved," date > "changes.csv"
      print "P,1," date ",100," > "progress.csv"
    }
}'

expect_row() {
  timeout 60 "$PROGRAM" . --as-of 3025-12-31 > report
  tr -s ' ' < report | grep -qxF -- "$1" || { echo "the report lacks:$1"; cat report; exit 1; }
}

expect_row ' P 336,000.00 336,000.00 0.00 0.00 2026-01-31 2026-01-01 -30 finished'

# If it's cancelled at the end, it closed on that same first day, after another package was done.
echo 'P,CUT,1,2026-01,-336000,approved,3025-12-31' >> changes.csv
echo 'P,2,,,percent,' >> breakdown.csv
echo 'P,2,2025-12,5' >> budgets.csv
echo 'P,2,2025-12-31,100,' >> progress.csv
expect_row ' P 5.00 5.00 0.00 0.00 2026-01-01 2026-01-01 0 finished'
