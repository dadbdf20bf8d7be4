#!/bin/sh
# Tests the output and exit codes of the built program, $PROGRAM. It runs in an empty folder.
set -eu

# Runs a command, saves what it prints in the files out and err, and checks its exit code.
expect_exit() {
  expected_code=$1
  shift
  code=0
  "$@" > out 2> err || code=$?
  if [ "$code" != "$expected_code" ]; then
    echo "$*: expected exit code $expected_code, but got $code: $(cat err)"
    exit 1
  fi
}

expect_text() {
  grep -qF -- "$2" "$1" || { echo "expected '$2' in $1, but got: $(cat "$1")"; exit 1; }
}

mkdir town
printf 'depot,drives_on,u_turns\nA,right,anywhere\n' > town/town.csv
printf 'id,from,to,one_way,seconds\nab,A,B,no,60\n' > town/streets.csv
printf 'from_street,at,onto_street\n' > town/banned_turns.csv
printf 'street,side,trash,recycling\nab,left,1,1\n' > town/sides.csv
printf 'id,junction,accepts_trash,accepts_recycling\ndump,A,yes,yes\n' > town/sites.csv
printf 'id,trash,recycling\nT,5,5\n' > town/trucks.csv

expect_exit 0 "$PROGRAM" plan town --out plan.csv
expect_text out 'Collected: 1 of 1 side.'
mv out planned
expect_exit 0 "$PROGRAM" show town plan.csv
diff planned out

printf 'truck,action,street,from,to,side,site,reason\n' > empty.csv
expect_exit 1 "$PROGRAM" check town empty.csv
expect_text out 'neither collects nor skips the left side of ab'

expect_exit 2 "$PROGRAM" check town missing
expect_text err 'no such file or folder'

expect_exit 3 sh -c '"$PROGRAM" plan town >&-'
expect_text err 'the output is incomplete'

expect_exit 0 "$PROGRAM" --help
expect_text out usage
