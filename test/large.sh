#!/bin/sh
# Replays a century of monthly calls on 100 members, which is over 200,000 entries. Each month one
# member misses its call, the other 99 cover it, and it cures. The last defaulter forfeits instead.
set -e

scratch=$(mktemp -d)
trap 'rm -rf "$scratch"' EXIT
cd "$scratch"

awk 'BEGIN {
  printf "{\"notice_days\": {\"votes\": 2, \"use\": 5, \"forfeiture\": 30}, \"members\": ["
  for (m = 0; m < 100; m++) printf "%s{\"name\": \"M%d\", \"share\": 0.01}", m ? "," : "", m
  print "]}"
}' > agreement.json

awk 'BEGIN {
  print "date,event,member,amount,due,defaulter,stage"
  split("votes use forfeiture", stages, " ")
  for (n = 0; n < 1200; n++) {
    month = sprintf("%d-%02d", 2000 + int(n / 12), n % 12 + 1)
    late = n % 100
    print month "-01,call,,990000," month "-10,,"
    for (m = 0; m < 100; m++) {
      if (m == late) continue
      print month "-10,payment,M" m ",9900,,,"
      print month "-12,cover,M" m ",100,,M" late ","
    }
    for (s = 1; s <= 3; s++) print month "-11,notice,M" late ",,,," stages[s]
    if (n < 1199) print month "-25,payment,M" late ",9900,,,"
  }
}' > history.csv

"$PROGRAM" agreement.json history.csv --on 9999-12-31 > report

expect_lines() {
  found=$(grep -cE "$2" report || true)
  [ "$found" = "$1" ] || { echo "expected $1 lines like '$2', but found $found"; exit 1; }
}

expect_lines 1 '^M99 +forfeited +no +0 '
expect_lines 99 ' good +yes +0\.010101011? '
expect_lines $((1199 * 99)) '^[0-9-]+-25 .* 100\.00 +0\.00$'
expect_lines 99 '^2100-01-11 +M99 .* 100\.00$'

# A report that can't be written mustn't pass for one that was.
if [ -w /dev/full ]; then
  status=0
  "$PROGRAM" agreement.json history.csv --on 2000-01-31 > /dev/full 2> errors || status=$?
  [ "$status" = 3 ] || { echo "expected exit code 3 for lost output, but got $status"; exit 1; }
fi
