#!/bin/sh
# Tests the output and exit codes of the built program, $PROGRAM. It runs in an empty folder.
set -eu

# Runs a command, saves what it prints in the files out and err, and checks its exit code.
expect_exit() {
  expected_code=$1
  shift
  code=0
  "$@" > out 2> err || code=$?
  if [ "$code" != "$expected_code" ]; then
    echo "$*: expected exit code $expected_code, but got $code: $(cat err)"
    exit 1
  fi
}

expect_text() {
  grep -qF -- "$2" "$1" || { echo "expected '$2' in $1, but got: $(cat "$1")"; exit 1; }
}

tiers() { expect_exit 0 "$PROGRAM" talk.tier "$@"; }

tiers new ANN INT
tiers add ANN "the cat sat" --start 1 --end 2.8
tiers translate ANN:1 "le chat s'assit"
tiers divide ANN:1 the cat sat
tiers divide ANN:1.2 k æ t
tiers divide ANN:1.3 s æ t
tiers move ANN:1.3 --start 2.2
tiers split ANN:1 --before 3 --tail sat
tiers move ANN:2 --by 0.5 --alone
tiers join ANN:1

tiers find æ
printf 'ANN\tcat\t~1.600\t~1.900\tANN:1.2.2\nANN\tsat\t~2.900\t~3.100\tANN:1.3.2\n' > expected
diff expected out

cp talk.tier before.tier
expect_exit 1 "$PROGRAM" talk.tier move ANN:1 --end 2.5
expect_text err 'it would discard ANN:1.3 "sat"'
expect_exit 2 "$PROGRAM" talk.tier add INT "$(printf 'caf\351')" --start 0 --end 1
expect_text err UTF-8
cmp before.tier talk.tier

# Twenty edits at once are all kept.
for n in $(seq 20); do
  "$PROGRAM" talk.tier add INT "u$n" --start "$n" --end "$n.5" > /dev/null &
done
wait
tiers show INT
test "$(grep -c utterance out)" = 20

expect_exit 3 "$PROGRAM" missing.tier show
expect_text err 'no such file or folder'

expect_exit 0 "$PROGRAM" --help
expect_text out usage
