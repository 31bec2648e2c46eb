#!/bin/sh
# Tests the output and exit codes of the built program, $PROGRAM. It runs in an empty folder.
set -eu

# Runs a command, saves what it prints in the files out and err, and checks its exit code.
expect_exit() {
  expected_code=$1
  shift
  code=0
  "$@" > out 2> err || code=$?
  if [ "$code" != "$expected_code" ]; then
    echo "$*: expected exit code $expected_code, but got $code: $(cat err)"
    exit 1
  fi
}

expect_text() {
  grep -qF -- "$2" "$1" || { echo "expected '$2' in $1, but got: $(cat "$1")"; exit 1; }
}

printf 'start 0 0\nwalk 400 0\n' > road
expect_exit 0 "$PROGRAM" road -o road.svg
expect_text road.svg "dur='2s'"
expect_exit 0 "$PROGRAM" - < road
cmp out road.svg

# However the route is read, and whatever name --out gives it, it's left as it was.
cp road original
ln -s road soft-link
ln road hard-link
for route in road soft-link hard-link /dev/stdin -; do
  for out in road ./road soft-link hard-link; do
    expect_exit 2 "$PROGRAM" "$route" --out "$out" < road
    expect_text err 'would overwrite the route'
    cmp road original
  done
done

# If the route is a named file, another is replaced, even if it holds the same text.
for route in road soft-link hard-link /dev/stdin; do
  cp road twin
  expect_exit 0 "$PROGRAM" "$route" --out twin < road
  cmp twin road.svg
done

# Otherwise, any file that holds the same text is left alone.
cp road twin
expect_exit 2 "$PROGRAM" - --out twin < road
for route in - /dev/stdin; do
  for out in road soft-link hard-link twin; do
    cat road | expect_exit 2 "$PROGRAM" "$route" --out "$out"
    expect_text err 'would overwrite the route'
    cmp "$out" original
  done
done

# So is one that's only written once the command has begun.
{ sleep 0.2; cp road late; cat late; } | expect_exit 2 "$PROGRAM" - --out late
cmp late original

# An --out that isn't an ordinary file is never read.
cat road | "$PROGRAM" - --out /dev/stdout 2> err | cmp - road.svg

expect_exit 2 "$PROGRAM" missing
expect_text err 'no such file or folder'

# An --out that can't even be looked at is a picture that can't be written.
ln -s circle circle
for route in road -; do
  for out in circle "$(printf '%0300d' 0)" road/x .; do
    expect_exit 3 "$PROGRAM" "$route" --out "$out" < road
  done
done

expect_exit 0 "$PROGRAM" --help
expect_text out usage
