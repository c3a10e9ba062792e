#!/bin/sh
# Tests the output and exit codes of the built program, $PROGRAM. It runs in an empty folder.
set -eu

# Runs a command, saves what it prints in the files out and err, and checks its exit code.
expect_exit() {
  expected_code=$1
  shift
  code=0
  "$@" > out 2> err || code=$?
  if [ "$code" != "$expected_code" ]; then
    echo "$*: expected exit code $expected_code, but got $code: $(cat err)"
    exit 1
  fi
}

expect_text() {
  grep -qF -- "$2" "$1" || { echo "expected '$2' in $1, but got: $(cat "$1")"; exit 1; }
}

cat > terms.csv <<END
kind,name,value
season,Hill Mill 2026,
sale,Bulk oil,120.00
cost,Milling,20.00
grade,Virgin,0
yield,lowest,8
yield,highest,30
member,Ana,1
member,Bruno,2
member,Carla,3
END

cat > tickets.csv <<END
ticket,member,kg,yield,grade
1,3,100,20,virgin
2,2,100,20,virgin
3,1,100,20,virgin
END

expect_exit 0 "$PROGRAM" terms.csv tickets.csv payout
expect_text payout/payouts.csv 1,Ana,1,100.00,20,33.34
expect_text payout/payouts.csv 3,Carla,1,100.00,20,33.33

expect_exit 3 "$PROGRAM" terms.csv tickets.csv payout
expect_text err 'already exists'

mkdir empty
expect_exit 3 "$PROGRAM" terms.csv tickets.csv empty
expect_text err 'already exists'

# A summary that can't be printed isn't taken for a payout that wasn't saved.
if [ -w /dev/full ]; then
  expect_exit 3 sh -c '"$PROGRAM" terms.csv tickets.csv unannounced > /dev/full'
  expect_text err 'the payout is saved in unannounced, but its summary was lost'
  cmp payout/payouts.csv unannounced/payouts.csv
fi

# The program's limits let it read the receipts, wherever the option stands.
printf 'receipt,member,kind,amount\n1,3,advance,40\n' > receipts.csv
expect_exit 0 "$PROGRAM" terms.csv tickets.csv after --receipts receipts.csv
expect_text after/payouts.csv 3,Carla,1,100.00,20,0.00,6.67,33.33,0.00,0.00,40.00,0.00
expect_exit 0 "$PROGRAM" --receipts receipts.csv terms.csv tickets.csv before
expect_exit 0 "$PROGRAM" terms.csv --receipts=receipts.csv tickets.csv between
cmp after/payouts.csv before/payouts.csv
cmp after/payouts.csv between/payouts.csv

echo 3,1,100,20,virgin >> tickets.csv
expect_exit 1 "$PROGRAM" terms.csv tickets.csv held
expect_text err 'tickets.csv, line 5: ticket 3 is a duplicate of the one on line 4'
test ! -e held

expect_exit 2 "$PROGRAM" terms.csv missing.csv payout
expect_text err 'no such file or folder'

expect_exit 0 "$PROGRAM" --help
expect_text out usage
