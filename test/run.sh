#!/bin/sh
# Runs the built program, $PROGRAM, on the example. It starts in an empty folder.
set -eu

example=$(dirname "$0")/../example

# Runs a command, saves what it prints in the files out and err, and checks its exit code.
expect_exit() {
  expected_code=$1
  shift
  code=0
  "$@" > out 2> err || code=$?
  if [ "$code" != "$expected_code" ]; then
    echo "$*: expected exit code $expected_code, but got $code: $(cat err)"
    exit 1
  fi
}

expect_exit 1 "$PROGRAM" "$example"
diff "$example/statement.txt" out
diff "$example/flags.txt" err

# The table of lifespans may be outside the folder.
mkdir unit
cp "$example"/*.csv unit
mv unit/lifespans.csv shared.csv
expect_exit 1 "$PROGRAM" unit --lifespans shared.csv
diff "$example/statement.txt" out

expect_exit 2 "$PROGRAM" unit
grep -qF 'unit/lifespans.csv: no such file or folder' err

expect_exit 0 "$PROGRAM" --help
grep -qF usage out
