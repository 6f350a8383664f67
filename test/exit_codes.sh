#!/bin/sh
# Checks the exit codes for a refused description and for the command line. folders.py tries OUT's.
set -eu

expect_exit() {
  expected_code=$1
  shift
  code=0
  "$PROGRAM" "$@" > stdout 2> stderr || code=$?
  if [ "$code" != "$expected_code" ]; then
    echo "$*: expected exit code $expected_code, but got $code: $(cat stderr)"
    exit 1
  fi
}

# A description that's over the limit is refused before its reference is made, and leaves nothing.
mkdir parent
echo '{"seed": 1, "reference": {"length": 2147483647}, "samples": [{"name": "s"}]}' > huge.json
expect_exit 1 huge.json parent/out
grep -q 'sample s: .* over the limit' stderr
test -z "$(ls -A parent)"

# A description that can't be read and a missing OUT are mistakes, but asking for help isn't.
echo '{"seed": 1, "reference": {"length": 500}}' > small.json
expect_exit 2 missing.json out
expect_exit 2 small.json
expect_exit 0 --help
grep -q DESCRIPTION stdout
