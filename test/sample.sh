#!/bin/sh
# Runs the built program on the sample stockroom, as README.md does.
set -e
sample="$(dirname "$0")/../sample"
"$PROGRAM" "$sample/items.csv" "$sample/sales.csv" "$sample/deliveries.csv" --today 2027-01-06 > report
diff "$sample/report.txt" report

# With no --today, it has to be allowed to read the machine's time zone.
"$PROGRAM" "$sample/items.csv" "$sample/sales.csv" "$sample/deliveries.csv" > report
grep -q '^Orders for ' report
