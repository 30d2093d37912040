#!/bin/sh
# Tests the output and exit codes of the built program, $PROGRAM. It runs in an empty folder.
set -eu

# Runs a command, saves what it prints in the files out and err, and checks its exit code.
expect_exit() {
  expected_code=$1
  shift
  code=0
  "$@" > out 2> err || code=$?
  if [ "$code" != "$expected_code" ]; then
    echo "$*: expected exit code $expected_code, but got $code: $(cat err)"
    exit 1
  fi
}

expect_text() {
  grep -qF -- "$2" "$1" || { echo "expected '$2' in $1, but got: $(cat "$1")"; exit 1; }
}

examples=$(dirname "$0")/../examples

expect_example() {
  expect_exit "$2" "$PROGRAM" "$examples/cards.txt" "$examples/$1.txt"
  expect_text out "$3"
}

expect_example three-at-once 0 'exile: Phoenix'
expect_example responses 0 'Bear is no longer a legal target'
expect_example replacements 0 'exile: Bear'
expect_example loops 1 'LOOP: this chain never ends'
expect_example counters 1 'with 1 more mana counter on Ana'
expect_example limits 0 'Ben (life 17)'

# README.md's first two blocks are a situation, and all that the command prints for it.
readme_block() {
  awk -v wanted="$1" '/^```/ { fences++; next } fences == 2 * wanted - 1' "$examples/../README.md"
}

readme_block 1 | diff - "$examples/first-game.txt"
expect_exit 0 "$PROGRAM" "$examples/first-game.txt"
readme_block 2 | diff - out

# A long chain on a full table is followed to its end, if the limit allows.
cat > long <<END
card Filler
card Spark (spell)
  action: gain 1 life
card Leech
  when you gain life: each opponent loses 1 life; gain 1 life
player Ana (life 1)
  hand: Spark
  play: Leech
player Ben (life 20000)
  deck: $(for _ in $(seq 199); do printf 'Filler, '; done) Filler
choices
  Ana plays Spark
END
expect_exit 3 "$PROGRAM" long
expect_text out UNDECIDED
expect_exit 1 "$PROGRAM" long --max-rulings 200000
expect_text out 'Ana (life 20002)'

# So is one that only its counters bring to an end.
sed 's/each opponent loses 1 life/put an age counter on this; destroy this with 20000 age counters/' \
  long > counting
expect_exit 3 "$PROGRAM" counting
expect_exit 0 "$PROGRAM" counting --max-rulings 200000
expect_text out 'Leech dies'

# And one that only a limit does.
sed 's/when you gain life/& (19999 times each chain)/' long > limited
expect_exit 3 "$PROGRAM" limited
expect_exit 0 "$PROGRAM" limited --max-rulings 200000
expect_text out 'Leech has reached its limit for this chain.'
expect_text out 'Ben (life 1)'

expect_exit 2 "$PROGRAM" missing
expect_text err 'no such file or folder'

expect_exit 0 "$PROGRAM" --help
expect_text out usage
