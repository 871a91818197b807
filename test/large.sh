#!/bin/sh
# Runs the built program, $PROGRAM, on 100,000 contracts and 200 holds on counterparties.
set -eu

fail() { echo "$*"; exit 1; }

expect_count() {
  count=$(grep -c -- "$1" out) || true
  [ "$count" = "$2" ] || fail "expected $2 lines with '$1', but got $count"
}

mkdir -p register archive/c1 archive/c201 archive/c202
printf 'category,keep\nsales,7 years\n' > register/retention.csv
printf 'contract,kind,signed,ends\n' > register/amendments.csv

# Every hundredth contract has no counterparty, and each of the 990 firms has 100 contracts.
awk 'BEGIN {
  print "contract,folder,category,parent,starts,ends,counterparty"
  for (n = 0; n < 100000; n++)
    printf "C%d,c%d,sales,,,2010-01-31,%s\n", n, n, n % 100 ? sprintf("Firm %03d Ltd", n % 1000) : ""
}' > register/contracts.csv

# These are on the firms from 001 to 202, apart from 100 and 200, which don't exist, and 201.
awk 'BEGIN {
  print "hold,contract,released,reason,counterparty"
  for (n = 1; n <= 202; n++) if (n % 100 && n != 201) printf "H%d,,,dispute,FIRM %03d\n", n, n
}' > register/holds.csv

"$PROGRAM" holds > out
[ ! -e records ] || fail "holds made the records folder"
expect_count '^Holds in force: 199$' 1

"$PROGRAM" propose > out
expect_count '^To destroy (1):$' 1
"$PROGRAM" approve 1 --by Ann > out
"$PROGRAM" run 1 > out
[ "$(ls archive | xargs)" = "c1 c202" ] || fail "the wrong folders are left: $(ls archive)"

echo 'H201,,,dispute,firm 201' >> register/holds.csv
"$PROGRAM" holds > out
expect_count '^Hold "H[0-9]*" covers (1,100):$' 200
expect_count ': found$' 2
expect_count 'destroyed' 1
expect_count '^  "C201" in "c201": not found, destroyed in batch 1$' 1

# By a day on which every hold has been released, the two folders that are left are due.
sed -i 's/,,,dispute/,,2091-01-06,dispute/' register/holds.csv
"$PROGRAM" review --on 2091-01-07 > out
expect_count '^Due (2):$' 1
"$PROGRAM" propose --on 2091-01-07 > out
expect_count '^As of:    2091-01-07$' 1
expect_count '^To destroy (2):$' 1
"$PROGRAM" approve 2 --by Ann > out
code=0
"$PROGRAM" run 2 2> out || code=$?
[ "$code" = 2 ] || fail "an early run ended with $code"
expect_count "can't be run before 2091-01-07$" 1
