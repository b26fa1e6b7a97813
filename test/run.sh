#!/bin/sh
# Tests the output and exit codes of the built program, $PROGRAM. It runs in an empty folder.
set -eu

# Runs a command, saves what it prints in the files out and err, and checks its exit code.
expect_exit() {
  expected_code=$1
  shift
  code=0
  "$@" > out 2> err || code=$?
  if [ "$code" != "$expected_code" ]; then
    echo "$*: expected exit code $expected_code, but got $code: $(cat err)"
    exit 1
  fi
}

expect_text() {
  grep -qF -- "$2" "$1" || { echo "expected '$2' in $1, but got: $(cat "$1")"; exit 1; }
}

expect_exit 0 "$PROGRAM" --help
expect_text out usage

expect_exit 0 "$PROGRAM" a.docket create
expect_exit 3 "$PROGRAM" a.docket create
expect_exit 0 "$PROGRAM" a.docket info
expect_text out 'records: 0'

# A key is any bytes that an argument can hold.
key=$(printf -- '-caf\351')
expect_exit 0 "$PROGRAM" a.docket put -- "$key" 'Notice of appeal'
expect_exit 0 "$PROGRAM" a.docket list
expect_text out '-caf\xe9'
expect_exit 0 "$PROGRAM" a.docket list --prefix "$key"
expect_text out '-caf\xe9'
expect_exit 0 "$PROGRAM" a.docket delete -- "$key"
expect_exit 1 "$PROGRAM" a.docket get -- "$key"

# A path that leaves no room for the journal's isn't made, though its last part is short.
deep=$(for _ in $(seq 20); do printf '%0200d/' 0; done)
mkdir -p "$deep"
expect_exit 3 "$PROGRAM" "$deep$(printf '%070d' 0)" create
[ -z "$(ls -A "$deep")" ]
rm -r "${deep%%/*}"

# Output that can't be written is reported like any other file that can't be.
"$PROGRAM" full.docket create
"$PROGRAM" full.docket put 1 Complaint
for command in 'get 1' list dump check info; do
  expect_exit 3 sh -c "\"\$PROGRAM\" full.docket $command > /dev/full"
  expect_text err 'standard output: the disk is full'
done

# Forty clerks at once make the same file as one who works alone, in another folder.
mkdir annex
"$PROGRAM" annex/b.docket create
for n in $(seq 40); do "$PROGRAM" annex/b.docket put "$n" "Entry $n"; done
for n in $(seq 40); do "$PROGRAM" a.docket put "$n" "Entry $n" & done
wait
cmp a.docket annex/b.docket
