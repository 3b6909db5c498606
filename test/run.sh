#!/bin/sh
# Tests the output and exit codes of the built program, $PROGRAM. It runs in an empty folder.
set -eu

# Runs a command, saves what it prints in the files out and err, and checks its exit code.
expect_exit() {
  expected_code=$1
  shift
  code=0
  "$@" > out 2> err || code=$?
  if [ "$code" != "$expected_code" ]; then
    echo "$*: expected exit code $expected_code, but got $code: $(cat err)"
    exit 1
  fi
}

expect_text() {
  grep -qF -- "$2" "$1" || { echo "expected '$2' in $1, but got: $(cat "$1")"; exit 1; }
}

example=$(dirname "$0")/../example
set -- --limits "$example/limits.csv" --scans "$example/scans.csv" "$example/fridges.csv"

expect_exit 1 "$PROGRAM" "$@" "$example/totes.csv"
diff "$example/report.txt" out

expect_exit 1 "$PROGRAM" "$@" --aliases "$example/aliases.csv" "$example/totes_as_exported.csv"
diff "$example/report.txt" out

expect_exit 2 "$PROGRAM" "$@" --aliases missing.csv
expect_text err 'no such file or folder'

expect_exit 2 "$PROGRAM" "$@" missing.csv
expect_text err 'no such file or folder'

expect_exit 1 "$PROGRAM" --limits "$example/limits.csv" --scans "$example/scans_with_release.csv" \
  "$example/fridges.csv" "$example/totes.csv"
expect_text out '9 to hold + 14 released + 122 within limits'
expect_text out 'Quay Street  Insulin  N41    14     warm 30m'

expect_exit 0 "$PROGRAM" --help
expect_text out usage
