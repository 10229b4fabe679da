#!/bin/sh
# Tests the output and exit codes of the built program, $PROGRAM. It runs in an empty folder.
set -eu

sample=$(dirname "$0")/../testdata

# Values the sample pledge by the prices in a folder, with the report sent to a file, and checks the
# exit code. An amount that's owed may come last.
expect_exit() {
  code=0
  timeout 15 "$PROGRAM" --date 2027-01-07 --prices "$2" --schedule "$sample/schedule.csv" \
    --limits "$sample/limits.csv" ${4+--owed "$4"} "$sample/pledge.csv" > "$3" 2> err || code=$?
  [ "$code" = "$1" ] || { echo "$2: expected exit code $1, but got $code: $(cat err)"; exit 1; }
}

expect_text() {
  grep -qF -- "$2" "$1" || { echo "expected '$2' in $1, but got: $(cat "$1")"; exit 1; }
}

expect_exit 0 "$sample/prices" out
expect_text out '3,494,431.71  500,000.00  90,527.12  2,903,904.59'

expect_exit 1 "$sample/prices" out 3000000
expect_text out 'Shortfall: 96,095.41'

expect_exit 2 "$sample/prices" out ''
expect_text err 'haircut-check: --owed'

expect_exit 2 missing out
expect_text err "haircut-check: missing: the folder can't be read: No such file or directory"

if [ -w /dev/full ]; then
  expect_exit 3 "$sample/prices" /dev/full
  expect_text err 'haircut-check: the report is incomplete: standard output: the disk is full'
  expect_exit 3 "$sample/prices" /dev/full 3000000
fi

# Python can't read outside the folder of prices, even a file that the program itself reads.
mkdir linked
for name in schedule limits pledge; do
  ln -sf "$(cd "$sample" && pwd)/$name.csv" linked/2027-01-07.csv
  expect_exit 2 linked out
  expect_text err 'Permission denied'
done

mkdir piped
cp "$sample"/prices/* piped
mkfifo piped/2027-01-07-feed.csv
expect_exit 2 piped out
expect_text err "haircut-check: piped: '2027-01-07-feed.csv': it isn't an ordinary file"
