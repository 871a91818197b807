#!/bin/sh
# Runs the built program, $PROGRAM, on a real disk. It starts in an empty folder.
set -eu

expect_text() {
  grep -qF -- "$2" "$1" || { echo "expected '$2' in $1, but got: $(cat "$1")"; exit 1; }
}

mkdir -p register archive/old/annex archive/held
printf 'category,keep\nsales,7 years\n' > register/retention.csv
printf 'contract,kind,signed,ends\n' > register/amendments.csv
printf 'hold,contract,released,reason\nH1,HELD,,audit\n' > register/holds.csv
cat > register/contracts.csv <<END
contract,folder,category,parent,starts,ends
OLD,old,sales,,,2010-01-31
HELD,held,sales,,,2010-01-31
END

"$PROGRAM" review > out
expect_text out '"OLD" in "old": disposal date 2017-02-01'
expect_text out "\"HELD\" in \"held\": it's under hold \"H1\""
