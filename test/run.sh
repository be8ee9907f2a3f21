#!/bin/sh
# Tests the output and exit codes of the built program, $PROGRAM. It runs in an empty folder.
set -eu

# Runs a command, saves what it prints in the files out and err, and checks its exit code.
expect_exit() {
  expected_code=$1
  shift
  code=0
  "$@" > out 2> err || code=$?
  if [ "$code" != "$expected_code" ]; then
    echo "$*: expected exit code $expected_code, but got $code: $(cat err)"
    exit 1
  fi
}

expect_text() {
  grep -qF -- "$2" "$1" || { echo "expected '$2' in $1, but got: $(cat "$1")"; exit 1; }
}

mkdir yard
printf 'kind,service,hours\nrope,inspect,100\n' > yard/rules.csv
cat > january.csv <<END
time,event,part,crane,hours,kind
2026-01-01 08:00,new,R1,,,rope
2026-01-01 08:00,reading,,TC1,40,
2026-01-01 08:00,fit,R1,TC1,,
2026-01-31 08:00,reading,,TC1,140,
END

expect_exit 0 "$PROGRAM" --yard yard record january.csv
expect_text out '+100'
expect_text yard/ledger.csv '2026-01-01 08:00,fit,R1,TC1'

# Without --today, the computer's date says what's in the future.
printf 'time,event,part,service\n9026-01-01 08:00,service,R1,inspect\n' > ahead.csv
expect_exit 2 "$PROGRAM" --yard yard record ahead.csv
expect_text err "that's after today"

expect_exit 2 "$PROGRAM" record january.csv
expect_text err 'rules.csv: no such file or folder'

# An answer that couldn't be printed mustn't pass for one that was.
if [ -w /dev/full ]; then
  expect_exit 3 sh -c '"$PROGRAM" --yard yard due > /dev/full'
  expect_text err 'the output is incomplete'
fi

expect_exit 0 "$PROGRAM" --help
expect_text out usage
