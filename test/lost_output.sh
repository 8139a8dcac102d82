#!/bin/sh
# A report that couldn't be written mustn't exit as if it had been.
[ -w /dev/full ] || { echo "there's no /dev/full to write to" > "$SKIP_FILE"; exit 0; }

echo 'program,project,name' > projects.csv
echo 'project,code,parent,name,method,quantity' > breakdown.csv
echo 'project,package,month,amount' > budgets.csv
echo 'project,change,package,month,amount,status,approved_on' > changes.csv
echo 'project,package,milestone,weight,achieved_on' > milestones.csv
echo 'project,package,date,percent,installed' > progress.csv
echo 'project,package,date,amount' > costs.csv

"$PROGRAM" . --as-of 2026-12-31 > /dev/full 2> errors
code=$?
[ "$code" = 3 ] && grep -q 'output was lost' errors || { echo "exit code $code"; cat errors; exit 1; }
