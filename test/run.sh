#!/bin/sh
# Tests the output and exit codes of the built program, $PROGRAM. It runs in an empty folder.
set -eu

# Runs a command, saves what it prints in the files out and err, and checks its exit code.
expect_exit() {
  expected_code=$1
  shift
  code=0
  "$@" > out 2> err || code=$?
  if [ "$code" != "$expected_code" ]; then
    echo "$*: expected exit code $expected_code, but got $code: $(cat err)"
    exit 1
  fi
}

expect_text() {
  grep -qF -- "$2" "$1" || { echo "expected '$2' in $1, but got: $(cat "$1")"; exit 1; }
}

printf 'code,severity,phrase\nD1,minor,drive fault\nD2,major,az drive fault\n' > phrases.csv
cat > night.log <<END
2027-01-06T23:00:00Z POINT cmd 180 45 0 0 act 180.5 44 0 0
2027-01-06T23:00:01Z az drive fault
END
expect_exit 0 "$PROGRAM" phrases.csv night.log
expect_text out 'D2    major     az drive fault       1  1.000s  180.5000  44.0000  0.5000  -1.0000'

mv out expected
cat night.log | expect_exit 0 "$PROGRAM" phrases.csv
diff expected out

echo 'torn drive fault' >> night.log
expect_exit 1 "$PROGRAM" phrases.csv night.log
expect_text err 'log line 3: no time'

expect_exit 2 "$PROGRAM" phrases.csv missing
expect_text err 'no such file or folder'

if [ -w /dev/full ]; then
  expect_exit 3 sh -c '"$PROGRAM" phrases.csv night.log > /dev/full'
  expect_text err 'the report is incomplete'
fi

expect_exit 0 "$PROGRAM" --help
expect_text out usage
