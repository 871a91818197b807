#!/bin/sh
# Starts a run of the built program, $PROGRAM, while holds.csv is being saved on a real disk.
set -eu

fail() { echo "$*"; exit 1; }

# Makes an office in this new folder, in which A is in an approved batch and has since been held.
set_up() {
  mkdir -p "$1/register" "$1/archive/a"
  cd "$1"
  echo signed > archive/a/a.txt
  printf 'category,keep\nsales,7 years\n' > register/retention.csv
  printf 'contract,folder,category,parent,starts,ends\nA,a,sales,,,2010-01-31\n' > register/contracts.csv
  echo contract,kind,signed,ends > register/amendments.csv
  echo hold,contract,released,reason > register/holds.csv
  "$PROGRAM" propose > out
  "$PROGRAM" approve 1 --by Ann > out
  echo H1,A,,dispute >> register/holds.csv
}

# Runs this command while a save of holds.csv pauses for that many seconds after its header.
expect_kept() {
  pause=$1
  shift
  exec 3> register/holds.csv
  echo hold,contract,released,reason >&3
  { sleep "$pause"; echo H1,A,,dispute >&3; } &
  exec 3>&-
  code=0
  "$@" > out 2> err || code=$?
  wait
  [ -e archive/a/a.txt ] || fail "$PWD: a held folder was destroyed"
  [ "$code" = 1 ] || fail "$PWD: expected exit code 1, but got $code: $(cat err)"
}

# The pause is over 20 s, so only seeing the writer through the links can keep A.
behind_links() (
  set_up "$1"
  mv register/holds.csv register/holds-2027.csv
  ln -s "$2" register/holds.csv
  ln -s register linked
  expect_kept 25 "$PROGRAM" --register linked run 1
)

# Only root can give a file away. Without its capabilities, it can tell no more than any user.
another_users() (
  setpriv --bounding-set=-all --inh-caps=-all true 2> /dev/null || exit 0
  set_up another
  chown 4242 register/holds.csv
  expect_kept 6 setpriv --bounding-set=-all --inh-caps=-all "$PROGRAM" run 1
)

behind_links beside holds-2027.csv &
first=$!
behind_links full "$(pwd -P)/full/register/holds-2027.csv" &
second=$!
another_users &
third=$!
failed=0
for pid in $first $second $third; do wait "$pid" || failed=1; done
exit "$failed"
