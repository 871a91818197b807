#!/bin/sh
# Runs the built program, $PROGRAM, on a real disk. It starts in an empty folder.
set -eu
trap 'chmod -R u+w .' EXIT

fail() { echo "$*"; exit 1; }

expect_text() {
  grep -qF -- "$2" "$1" || fail "expected '$2' in $1, but got: $(tail -n 20 "$1")"
}

# Runs a command, saves what it prints in the files out and err, and checks its exit code.
expect_exit() {
  expected=$1
  shift
  code=0
  "$PROGRAM" "$@" > out 2> err || code=$?
  [ "$code" = "$expected" ] || fail "$*: expected exit code $expected, but got $code: $(cat err)"
}

mkdir -p register archive/old/annex archive/held archive/piped archive/open archive/big
printf 'category,keep\nsales,7 years\n' > register/retention.csv
printf 'contract,kind,signed,ends\n' > register/amendments.csv
printf 'hold,contract,released,reason\n' > register/holds.csv
cat > register/contracts.csv <<END
contract,folder,category,parent,starts,ends
OLD,old,sales,,,2010-01-31
HELD,held,sales,,,2010-01-31
PIPED,piped,sales,,,2010-01-31
OPEN,open,sales,,,2010-01-31
LOST,lost,sales,HELD,,2010-01-31
END

# A read-only tree with odd names, and with both kinds of link into a folder that will be held.
echo evidence > archive/held/letter
echo deed > archive/old/annex/deed
echo odd > "archive/old/$(printf 'line\nbreak\377')"
ln archive/held/letter archive/old/letter
ln archive/held/letter archive/old/annex/letter
ln -s ../held archive/old/shortcut
mkfifo archive/piped/pipe
exec 3> archive/open/draft
deed_hash=$(sha256sum < archive/old/annex/deed | cut -d' ' -f1)
chmod -R a-w archive/old archive/held
chmod a-w archive
before=$(stat -c '%n %a' archive archive/held archive/held/letter)

expect_exit 0 review
expect_text out '"OLD" in "old": disposal date 2017-02-01'
expect_exit 0 propose
expect_text out '"piped/pipe" isn'"'t a file, a folder or a link"
expect_text out '"open/draft" is open for writing'
exec 3>&-
expect_exit 2 run 1
expect_exit 0 approve 1 --by Ann

echo 'H1,HELD,,audit' >> register/holds.csv
expect_exit 1 run 1
cmp out records/batch-1/record.txt
expect_text out "\"HELD\" in \"held\": it's under hold \"H1\""
expect_text out 'On hold, but not found (1):'
expect_text out "\"LOST\" in \"lost\": it's under hold \"H1\""
expect_text out "\"old/annex/deed\": 5 bytes, SHA-256 $deed_hash"
expect_text out '"old/line\x0abreak\xff": 4 bytes'
expect_text out 'has other hard links'
[ ! -e archive/old ] || fail "the expired folder is still there"
[ "$(cat archive/held/letter)" = evidence ] || fail "the held folder was damaged"
[ "$(stat -c '%n %a' archive archive/held archive/held/letter)" = "$before" ] || fail "a mode changed"

# A large folder, whose removal is paused so that a hold, a signal or a kill lands in its middle.
# Files go in the reverse order of their names.
count=20000
(cd archive/big && seq -w "$count" | xargs touch)
chmod a-w archive/big
echo 'BIG,big,sales,,,2010-01-31' >> register/contracts.csv
expect_exit 0 propose
expect_exit 0 approve 2 --by Ann

files_left() { ls archive/big | wc -l; }

start_and_pause() {
  next=archive/big/$(ls archive/big | tail -n 1)
  "$PROGRAM" run 2 > out 2> err &
  pid=$!
  while [ -e "$next" ]; do kill -0 "$pid" || fail "the run ended early: $(cat err)"; done
  kill -STOP "$pid"
}

start_and_pause
kill -KILL "$pid"
wait "$pid" 2> /dev/null || true

start_and_pause
kill -TERM "$pid"
kill -CONT "$pid"
code=0
wait "$pid" 2> /dev/null || code=$?
[ "$code" = 143 ] || fail "expected an end by SIGTERM, but got $code"
[ "$(stat -c %A archive/big | cut -c3)" = - ] || fail "a signal left the folder writable"

start_and_pause
echo 'H2,BIG,,' >> register/holds.csv
at_hold=$(files_left)
kill -CONT "$pid"
code=0
wait "$pid" || code=$?
[ "$code" = 1 ] || fail "expected exit code 1, but got $code: $(cat err)"
[ "$(files_left)" -ge $((at_hold - 1)) ] || fail "files were removed under a hold"
expect_text out 'interrupted, and found gone'

# Each file is either still there, or in the record once.
{ ls archive/big; sed -n 's|^    "big/\([0-9]*\)".*|\1|p' out; } | sort > accounted
seq -w "$count" | cmp - accounted
