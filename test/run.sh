#!/bin/sh
# Tests the output and exit codes of the built program, $PROGRAM. It runs in an empty folder.
set -eu

# Runs a command, saves what it prints in the files out and err, and checks its exit code.
expect_exit() {
  expected_code=$1
  shift
  code=0
  "$@" > out 2> err || code=$?
  if [ "$code" != "$expected_code" ]; then
    echo "$*: expected exit code $expected_code, but got $code: $(cat err)"
    exit 1
  fi
}

expect_text() {
  grep -qF -- "$2" "$1" || { echo "expected '$2' in $1, but got: $(cat "$1")"; exit 1; }
}

# The example in README.md.
example="$(dirname "$0")/../example"
cat > expected <<'END'
Parcel  From   To    Styles  Garments    Gain   Cost  Profit
     1  Leeds  York       3        11  258.30   8.40  249.90
     2  Bath   York       2         8   91.04  12.70   78.34
 Total                             19  349.34  21.10  328.24

Whole plan: gain 349.34, cost 21.10, profit 328.24
Broken runs: 9 before, 1 after
END
expect_exit 0 "$PROGRAM" "$example" --sales-weeks 4 --weeks-left 8 --out plan
diff expected out
expect_text plan/pick-lists/Leeds_to_York_1.txt 'Linen shirt  S        4  leave the 1 reserved'
expect_text plan/decisions.csv 'Wrap dress,Belfast,stays broken,size 8: 1,size 8: 1'

# The dress needs both parcels, so a single one has only the shirts and the chinos.
expect_exit 0 "$PROGRAM" "$example" --sales-weeks 4 --weeks-left 8 --max-parcels 1
expect_text out 'Total                              8  172.90  7.20  165.70'

expect_exit 2 "$PROGRAM" missing --sales-weeks 4 --weeks-left 8
expect_text err 'no such file or folder'

expect_exit 0 "$PROGRAM" --help
expect_text out usage
