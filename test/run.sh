#!/bin/sh
# Tests the output and exit codes of the built program, $PROGRAM. It runs in an empty folder.
set -eu

# Runs a command, saves what it prints in the files out and err, and checks its exit code.
expect_exit() {
  expected_code=$1
  shift
  code=0
  "$@" > out 2> err || code=$?
  if [ "$code" != "$expected_code" ]; then
    echo "$*: expected exit code $expected_code, but got $code: $(cat err)"
    exit 1
  fi
}

expect_text() {
  grep -qF -- "$2" "$1" || { echo "expected '$2' in $1, but got: $(cat "$1")"; exit 1; }
}

# A row can hold any bytes, from standard input or from an argument.
printf 'a\000\377\r\n\tb' > row
expect_exit 0 "$PROGRAM" s init
expect_exit 0 "$PROGRAM" s put binary < row
expect_exit 0 "$PROGRAM" s get binary
cmp row out

printf 'caf\351' > row
expect_exit 0 "$PROGRAM" s put latin "$(cat row)"
expect_exit 0 "$PROGRAM" s get latin
cmp row out

expect_exit 1 "$PROGRAM" s get missing
expect_exit 2 "$PROGRAM" s get "$(cat row)"
expect_text err 'a key is UTF-8'

expect_exit 0 "$PROGRAM" --help
expect_text out usage

# Neither end of this pipe waits for the other's lock, though it holds more than a pipe can.
seq 20000 | sed 's/.*/&\trow &/' > in
expect_exit 0 "$PROGRAM" s import in
"$PROGRAM" s export | sed 's/row/line/' | "$PROGRAM" s import > out
expect_text out 'imported 20,002 rows'
expect_exit 0 "$PROGRAM" s get 777
expect_text out 'line 777'
