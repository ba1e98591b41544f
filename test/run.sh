#!/bin/sh
# Runs the built program, $PROGRAM, on the scenarios that come with it.
set -e
scenarios=$(dirname "$0")/../scenarios

# Runs a command, saves what it prints in the files out and err, and checks its exit code.
expect_exit() {
  expected_code=$1
  shift
  code=0
  "$@" > out 2> err || code=$?
  if [ "$code" != "$expected_code" ]; then
    echo "$*: expected exit code $expected_code, but got $code: $(cat err)"
    exit 1
  fi
}

expect_text() {
  grep -q -- "$2" "$1" || { echo "expected '$2' in $1, but it ends: $(tail "$1")"; exit 1; }
}

# Prints the block of README.md that's marked with this language.
readme_block() {
  sed -n "/^\`\`\`$1\$/,/^\`\`\`\$/p" "$scenarios/../README.md" | sed '1d;$d'
}

expect_exit 0 "$PROGRAM" "$scenarios/two-signals.json" --only Elm
readme_block json | diff - "$scenarios/two-signals.json"
readme_block text | diff - out

expect_exit 0 "$PROGRAM" "$scenarios/bad-day.json"
expect_text out 'Elm .* 201 ms .* LEAVES coordination'
expect_text out '^0:35:.* Elm .* JOINS coordination'
expect_text out '^0:16:40.000  Maple .* CRASHES'
expect_text out '^Every rule held.$'

expect_exit 0 "$PROGRAM" "$scenarios/weekday.json"
expect_text out '^ 6:3.* Oak .* BEGINS plan AM$'
expect_text out '^15:3.* Elm .* own cycle .* BEGINS plan PM$'
expect_text out '^15:30  *PM .* Elm  *0$'
expect_text out '^Every rule held.$'

expect_exit 1 "$PROGRAM" "$scenarios/bad-clock.json" --summary
expect_text out '^BROKEN at Elm'

expect_exit 2 "$PROGRAM" missing.json
expect_text err 'no such file or folder'

expect_exit 0 "$PROGRAM" --help
expect_text out usage
