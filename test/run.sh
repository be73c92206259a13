#!/bin/sh
# Tests the output and exit codes of the built program, $PROGRAM. It runs in an empty folder.
set -eu

# Runs a command, saves what it prints in the files out and err, and checks its exit code.
expect_exit() {
  expected_code=$1
  shift
  code=0
  "$@" > out 2> err || code=$?
  if [ "$code" != "$expected_code" ]; then
    echo "$*: expected exit code $expected_code, but got $code: $(cat err)"
    exit 1
  fi
}

expect_text() {
  grep -qF -- "$2" "$1" || { echo "expected '$2' in $1, but got: $(cat "$1")"; exit 1; }
}

echo '{}' > empty.json
expect_exit 2 "$PROGRAM" empty.json
expect_text err boundary

expect_exit 2 "$PROGRAM" missing
expect_text err 'no such file or folder'

expect_exit 0 "$PROGRAM" --help
expect_text out usage

cat > lot.json <<END
{
  "boundary": [[0, 0], [1000, 0], [1000, 1600], [0, 1600]],
  "entrances": [{"name": "west", "from": [0, 500], "to": [0, 1100]}],
  "stall_width": 250, "stall_depth": 500, "aisle_width": 600
}
END
expect_exit 0 "$PROGRAM" lot.json
expect_text out 'Stalls      8'

if [ -c /dev/full ]; then
  expect_exit 3 sh -c '"$PROGRAM" lot.json > /dev/full'
  expect_text err 'the output is incomplete'
fi
