#!/bin/sh
# Tests the output and exit codes of the built program, $PROGRAM. It runs in an empty folder.
set -eu

# Runs a command, saves what it prints in the files out and err, and checks its exit code.
expect_exit() {
  expected_code=$1
  shift
  code=0
  "$@" > out 2> err || code=$?
  if [ "$code" != "$expected_code" ]; then
    echo "$*: expected exit code $expected_code, but got $code: $(cat err)"
    exit 1
  fi
}

expect_text() {
  grep -qF -- "$2" "$1" || { echo "expected '$2' in $1, but got: $(cat "$1")"; exit 1; }
}

cat > timetable <<'END'
{"op":"schedule","station":"東京","train":101,"scheduled":"2027-01-07T08:00","platform":"14","direction":"down","destination":"新大阪"}
END

expect_exit 0 "$PROGRAM" init db
expect_exit 0 "$PROGRAM" apply db timetable
expect_exit 0 "$PROGRAM" show db 東京 --platform 14
expect_text out '101  14        down       新大阪'

echo 'not json' > junk
expect_exit 1 "$PROGRAM" apply db junk
expect_text err 'line 1'

expect_exit 3 "$PROGRAM" show missing 東京
expect_text err 'no such file or folder'

expect_exit 0 "$PROGRAM" --help
expect_text out usage
