#!/bin/sh
# Tests the output and exit codes of the built program, $PROGRAM. It runs in an empty folder.
set -eu

examples=$(dirname "$0")/../examples

# Runs a command, saves what it prints in the files out and err, and checks its exit code.
expect_exit() {
  expected_code=$1
  shift
  code=0
  "$@" > out 2> err || code=$?
  if [ "$code" != "$expected_code" ]; then
    echo "$*: expected exit code $expected_code, but got $code: $(cat err)"
    exit 1
  fi
}

expect_text() {
  grep -qF -- "$2" "$1" || { echo "expected '$2' in $1, but got: $(cat "$1")"; exit 1; }
}

echo 'pallet P1 { 2 cases of 6 beans lot A }' > stock
echo 'beans lot A' > recalls
expect_exit 0 "$PROGRAM" stock --recalls recalls
expect_text out '[ ] 12 from pallet P1'

expect_exit 1 "$PROGRAM" recalls --recalls recalls
expect_text err 'recalls:1:1: expected'

expect_exit 2 "$PROGRAM" missing --recalls recalls
expect_text err 'no such file or folder'

echo '1 beans' > order
expect_exit 2 "$PROGRAM" stock --recalls recalls --order order --ship-to "$(printf 'Jos\351')"
expect_text err '--ship-to needs a name'

# The shell empties the file before the program can read it.
"$PROGRAM" stock --recalls /dev/null --order order --ship-to Hope > saved
expect_exit 2 sh -c '"$PROGRAM" stock saved --recalls /dev/null --order order --ship-to Grace > saved'
expect_text err 'saved: this stock file is empty'
test ! -s saved

# Sheets that were cut off mustn't pass for whole ones.
if [ -c /dev/full ]; then
  expect_exit 3 sh -c '"$PROGRAM" stock --recalls recalls > /dev/full'
  expect_text err 'the sheets are incomplete'
fi

expect_exit 0 "$PROGRAM" --help
expect_text out usage

# The examples in README.md.
cp "$examples"/*.txt .
expect_exit 0 "$PROGRAM" pallets.txt repacking.txt --order order.txt --recalls recalls.txt
diff sheets.txt out

expect_exit 1 "$PROGRAM" pallets.txt mistake.txt --recalls recalls.txt
expect_text err 'mistake.txt:2:6: this needs 61 corn lot C-7, but by now pallet P1 has 60'

expect_exit 0 "$PROGRAM" pallets.txt repacking.txt --order order.txt --recalls recalls.txt \
  --ship-to "Hope Pantry"
diff monday.txt out
echo 'corn lot C-7' >> recalls.txt
expect_exit 0 "$PROGRAM" pallets.txt repacking.txt monday.txt --recalls recalls.txt
expect_text out '[ ] call "hope pantry": 8 shipped'
expect_text out 'Arrived 60 = 52 here + 8 shipped + 0 discarded'
