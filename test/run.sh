#!/bin/sh
# Tests how the built program treats a real disk. It runs in an empty folder.
set -eu

expect_exit() {
  expected_code=$1
  shift
  code=0
  "$PROGRAM" "$@" > stdout 2> stderr || code=$?
  if [ "$code" != "$expected_code" ]; then
    echo "$*: expected exit code $expected_code, but got $code: $(cat stderr)"
    exit 1
  fi
}

echo '{"seed": 1, "reference": {"length": 500}}' > small.json

# A new folder and an empty one get the same files.
mkdir empty
expect_exit 0 small.json new
expect_exit 0 small.json empty/
diff -r new empty

# Nothing is overwritten.
echo mine > new/reference.fa
expect_exit 3 small.json new
grep -qx mine new/reference.fa
expect_exit 3 small.json small.json
grep -q seed small.json

# The dataset would take this folder's place, and leave the shell in one that's gone.
mkdir here
for out in "$PWD/here" .; do
  code=0
  (cd here && "$PROGRAM" ../small.json "$out") 2> stderr || code=$?
  echo "exit code $code, $(cat stderr)" > actual
  echo "exit code 3, seqfixture: can't create $out: it's the working folder, so name a new one inside it" |
    diff - actual
done

# A description that's over the limit is refused before its reference is made, and leaves nothing.
mkdir parent
echo '{"seed": 1, "reference": {"length": 2147483647}, "samples": [{"name": "s"}]}' > huge.json
expect_exit 1 huge.json parent/out
grep -q 'sample s: .* over the limit' stderr
test -z "$(ls -A parent)"

expect_exit 2 missing.json out
expect_exit 2 small.json
expect_exit 0 --help
grep -q DESCRIPTION stdout
