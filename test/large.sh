#!/bin/sh
# Runs the built program on a large ministry: 100 projects of 200 packages, over 36 months.
# Each project also has a chain of summaries that's as deep as a breakdown may be.
set -e

awk 'BEGIN {
  print "program,project,name" > "projects.csv"
  print "project,code,parent,name,method,quantity" > "breakdown.csv"
  print "project,package,month,amount" > "budgets.csv"
  print "project,change,package,month,amount,status,approved_on" > "changes.csv"
  print "project,package,milestone,weight,achieved_on" > "milestones.csv"
  print "project,package,date,percent,installed" > "progress.csv"
  print "project,package,date,amount" > "costs.csv"
  for (project = 0; project < 100; project++) {
    printf "G%d,P%d,\n", project % 10, project > "projects.csv"
    for (level = 1; level < 1000; level++)
      printf "P%d,S%d,%s,,,\n", project, level, (level > 1 ? "S" (level - 1) : "") > "breakdown.csv"
    for (package = 0; package < 200; package++) {
      key = "P" project ",W" package
      print key "," (package == 0 ? "S999" : "S1") ",,percent," > "breakdown.csv"
      for (at = 0; at < 36; at++) {
        month = sprintf("%d-%02d", 2025 + int(at / 12), at % 12 + 1)
        print key "," month ",1000000.01" > "budgets.csv"
        print key "," month "-28," int((at + 1) * 100 / 36) "," > "progress.csv"
        print key "," month "-28," (package == 1 ? "2000000.02" : "1000000.01") > "costs.csv"
      }
    }
  }
}'

"$PROGRAM" . --as-of 2026-06-30 > report
tr -s ' ' < report > squeezed

expect_line() {
  grep -qxF -- "$1" squeezed || { echo "the report lacks: $1"; head report; exit 1; }
}

expect_line 'Portfolio 360,000,003,600.00 360,000,003,600.00 361,800,003,618.00 0.99 1.00 1.00 healthy'
expect_line 'Portfolio 720,000,007,200.00 723,600,007,236.00 3,600,000,036.00 0.00 2027-12-31 2027-12-31 0'
expect_line 'P99 W1 P99 S1 0.99 0.50 18,000,000.18 36,000,000.36'

# With a statement for every month, a month's work is unpaid, and each contract is a riyal too large.
awk 'BEGIN {
  print "project,package,date,committed,incurred,advance"
  for (project = 0; project < 100; project++)
    for (package = 0; package < 200; package++)
      for (at = 0; at < 36; at++)
        printf "P%d,W%d,%d-%02d-28,36000001.36,%d000000.%02d,1000000.01\n",
          project, package, 2025 + int(at / 12), at % 12 + 1, at + 1, at + 1
}' > statements.csv

"$PROGRAM" . --as-of 2026-06-30 > report
tr -s ' ' < report > squeezed

expect_line 'Portfolio 361,800,003,618.00 20,000,000,200.00 19,900,000,199.00 361,700,003,617.00 720,000,027,200.00'
expect_line 'P99 W199 36,000,000.36 36,000,001.36 1.00 0.00'

# Every statement gets an estimate, and one package is then paid more than its own.
sed '1s/$/,estimate/; 2,$s/$/,36000002/' statements.csv > estimated
mv estimated statements.csv
echo 'P99,W1,2026-06-29,10' >> costs.csv

"$PROGRAM" . --as-of 2026-06-30 > report
tr -s ' ' < report > squeezed

expect_line 'Portfolio 720,000,007,200.00 720,000,040,008.36 32,808.36 0.00 2027-12-31 2027-12-31 0'
expect_line 'P98 W1 P98 S1 0.99 0.51 17,000,000.17 1.64'
expect_line 'P99 W1 P99 S1 0.99 0.51 17,000,010.17 10.00'

# Every package is estimated at twice its budget, so each is a hidden overrun.
sed 's/,36000002$/,72000000.72/' statements.csv > estimated
mv estimated statements.csv

"$PROGRAM" . --as-of 2026-06-30 > report
tr -s ' ' < report > squeezed

expect_line 'P99 W0 P99 S999 1.00 1.00 0.00 36,000,000.36'
listed=$(grep -c '^P[0-9]* W[0-9]* P[0-9]* S' squeezed)
[ "$listed" -eq 20000 ] || { echo "$listed packages are listed, and not 20000"; exit 1; }
