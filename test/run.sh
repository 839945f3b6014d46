#!/bin/sh
# Tests the output and exit codes of the built program, $PROGRAM. It runs in an empty folder.
set -eu

# Runs a command, saves what it prints in the files out and err, and checks its exit code.
expect_exit() {
  expected_code=$1
  shift
  code=0
  "$@" > out 2> err || code=$?
  if [ "$code" != "$expected_code" ]; then
    echo "$*: expected exit code $expected_code, but got $code: $(cat err)"
    exit 1
  fi
}

expect_text() {
  grep -qF -- "$2" "$1" || { echo "expected '$2' in $1, but got: $(cat "$1")"; exit 1; }
}

cat > timetable <<'END'
{"op":"schedule","station":"東京","train":101,"scheduled":"2027-01-07T08:00","platform":"14","direction":"down","destination":"新大阪"}
END

expect_exit 0 "$PROGRAM" init db
expect_exit 0 "$PROGRAM" apply db timetable
expect_exit 0 "$PROGRAM" show db 東京 --platform 14
expect_text out '101  14        down       新大阪'

echo 'not json' > junk
expect_exit 1 "$PROGRAM" apply db junk
expect_text err 'line 1'

expect_exit 3 "$PROGRAM" show missing 東京
expect_text err 'no such file or folder'

# Prints trains 1 to 200, a minute apart, on this platform.
trains_on() {
  for train in $(seq 200); do
    printf '{"op":"schedule","station":"東京","train":%d,"scheduled":"2027-01-07T%02d:%02d",' \
      "$train" $((8 + train / 60)) $((train % 60))
    printf '"platform":"%s","direction":"down","destination":"新大阪"}\n' "$1"
  done
}

# Two copies of a store go their own ways, and a muddled restore then mixes up their runs.
expect_exit 0 "$PROGRAM" init a
cp -r a b
trains_on 14 > on_14
trains_on 17 > on_17
expect_exit 0 "$PROGRAM" apply a on_14
expect_exit 0 "$PROGRAM" apply b on_17
cp -r a backup
cp b/1.run a/1.run
expect_exit 3 "$PROGRAM" show a 東京
expect_text err 'the store is damaged: 1.run'
expect_exit 3 "$PROGRAM" verify a
expect_text err 'the store is damaged: 1.run'

# A whole copy opens anywhere.
expect_exit 0 "$PROGRAM" verify backup
expect_exit 0 "$PROGRAM" show backup 東京
expect_text out '1  14        down       新大阪'

expect_exit 0 "$PROGRAM" --help
expect_text out usage
