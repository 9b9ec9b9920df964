#!/bin/sh
# Tests the output and exit codes of the built program, $PROGRAM. It runs in an empty folder.
set -eu

# Runs a command, saves what it prints in the files out and err, and checks its exit code.
expect_exit() {
  expected_code=$1
  shift
  code=0
  "$@" > out 2> err || code=$?
  if [ "$code" != "$expected_code" ]; then
    echo "$*: expected exit code $expected_code, but got $code: $(cat err)"
    exit 1
  fi
}

expect_text() {
  grep -qF -- "$2" "$1" || { echo "expected '$2' in $1, but got: $(cat "$1")"; exit 1; }
}

cp "$(dirname "$0")/../examples/cdn.json" "$(dirname "$0")/../examples/loads.json" .
expect_exit 0 "$PROGRAM" cdn.json --out records.json
expect_text out 'ams=7 fra=3'
expect_text records.json '"weight": 7'

ln -s cdn.json link.json
expect_exit 2 "$PROGRAM" cdn.json --out link.json
expect_text err 'would overwrite the policy'

expect_exit 2 "$PROGRAM" /dev/stdin --out cdn.json < cdn.json
expect_text err 'would overwrite the policy'

cat cdn.json | expect_exit 0 "$PROGRAM" /dev/stdin
expect_text out 'ams=7 fra=3'

cat loads.json | expect_exit 0 "$PROGRAM" cdn.json --loads /dev/stdin --out records.json
expect_text out 'Site loads'

ln -s loads.json loads-link.json
expect_exit 2 "$PROGRAM" cdn.json --loads loads.json --out loads-link.json
expect_text err 'would overwrite the loads'

expect_exit 2 "$PROGRAM" missing
expect_text err 'no such file or folder'

expect_exit 0 "$PROGRAM" --help
expect_text out usage
