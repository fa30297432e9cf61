#!/bin/sh
# Tests the output and exit codes of the built program, $PROGRAM. It runs in an empty folder.
set -eu

# Runs a command, saves what it prints in the files out and err, and checks its exit code.
expect_exit() {
  expected_code=$1
  shift
  code=0
  "$@" > out 2> err || code=$?
  if [ "$code" != "$expected_code" ]; then
    echo "$*: expected exit code $expected_code, but got $code: $(cat err)"
    exit 1
  fi
}

expect_text() {
  grep -qF -- "$2" "$1" || { echo "expected '$2' in $1, but got: $(cat "$1")"; exit 1; }
}

printf 'pilot Ann at -3\npilot Bo at 3\nall: line up 10\nall: loop clockwise around 0,10\n' > routine
expect_exit 0 "$PROGRAM" routine out.svg
expect_text out 'The lines are twisted: 2 crossings, 2 uncanceled.'
expect_text out.svg '</svg>'

expect_exit 2 "$PROGRAM" missing out.svg
expect_text err 'no such file or folder'

expect_exit 0 "$PROGRAM" --help
expect_text out usage

# A routine survives, whatever name leads to it.
cp routine other.kites
ln -s other.kites symbolic.svg
ln other.kites hard.svg
expect_exit 2 "$PROGRAM" routine symbolic.svg
expect_text err '"symbolic.svg" is not a picture'
expect_exit 0 "$PROGRAM" routine hard.svg
cmp routine other.kites

printf '\377\376' > binary
expect_exit 2 "$PROGRAM" routine binary
expect_text err '"binary" is not a picture'

# Nothing is replaced by writing to a stream, or by failing to write to a folder.
expect_exit 0 "$PROGRAM" routine /dev/null
"$PROGRAM" routine /dev/stdout | cat > piped
expect_text piped '</svg>'
echo earlier > log
"$PROGRAM" routine /dev/stdout >> log
expect_text log earlier
expect_text log '</svg>'
mkdir folder
expect_exit 3 "$PROGRAM" routine folder
