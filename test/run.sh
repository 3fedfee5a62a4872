#!/bin/sh
# Tests the output and exit codes of the built program, $PROGRAM. It runs in an empty folder.
set -eu

# Runs a command, saves what it prints in the files out and err, and checks its exit code.
expect_exit() {
  expected_code=$1
  shift
  code=0
  "$@" > out 2> err || code=$?
  if [ "$code" != "$expected_code" ]; then
    echo "$*: expected exit code $expected_code, but got $code: $(cat err)"
    exit 1
  fi
}

expect_text() {
  grep -qF -- "$2" "$1" || { echo "expected '$2' in $1, but got: $(cat "$1")"; exit 1; }
}

printf 'o.\n#v\n#o\n' > in
expect_exit 0 "$PROGRAM" in
expect_text out 'Gathered 2 droplets at row 3, column 2 in 2 tilts'

printf 'o#o\n' > in
expect_exit 1 "$PROGRAM" in
expect_text out 'can never meet'

expect_exit 2 "$PROGRAM" missing
expect_text err 'no such file or folder'

expect_exit 0 "$PROGRAM" --help
expect_text out usage
expect_text out '--within N'

# Whatever the answer is, it's an error if it can't be written.
without_output() { "$@" >&-; }
for drawing in 'o#o' '~o.#\n.v#o\no...\n~##.' 'o.o'; do
  printf '%b\n' "$drawing" > in
  expect_exit 101 without_output "$PROGRAM" in
  expect_text err "couldn't write"
done

printf '.o.\n#.#\no..\n#.#\n' > in
expect_exit 4 "$PROGRAM" --repair in
expect_text out 'Add a patch at row 3, column 2.'
expect_exit 101 without_output "$PROGRAM" --repair in
expect_text err "couldn't write"

printf 'o.\n#v\n#o\n' > in
expect_exit 0 "$PROGRAM" --within 2 in
expect_exit 1 "$PROGRAM" --within 1 in
expect_text out "The droplets can't be gathered within 1 tilt."
expect_exit 101 without_output "$PROGRAM" --within 1 in
expect_text err "couldn't write"
