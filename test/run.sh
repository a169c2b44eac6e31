#!/bin/sh
# Runs the built program, $PROGRAM, on real files. It starts in an empty folder.
set -eu

# Runs a command, saves what it prints in the files out and err, and checks its exit code.
expect_exit() {
  expected_code=$1
  shift
  code=0
  "$@" > out 2> err || code=$?
  if [ "$code" != "$expected_code" ]; then
    echo "$*: expected exit code $expected_code, but got $code: $(cat err)"
    exit 1
  fi
}

expect_text() {
  grep -qF -- "$2" "$1" || { echo "expected '$2' in $1, but got: $(cat "$1")"; exit 1; }
}

mkdir desk
printf '%s\n' 'Contract: S-1' 'Buyer: Mills' 'Shipment: A' 'Quantity: 100 MT' \
  'Market month: Mar 2027' 'Premium: +85 c/bu' 'Fix by: 2027-02-25' 'Price: [to be fixed]' \
  > desk/a.txt
chmod 640 desk/a.txt
printf '%s\n' unit,bushels MT,36.7437 lot,5000 > factors.csv
printf '%s\n' id,date,buyer,month,quantity,price \
  'F-1,2027-01-07,Mills,Mar 2027,1 lot,1025.25 c/bu' > today.csv

umask 002
expect_exit 1 "$PROGRAM" desk today.csv --factors factors.csv
expect_text out '36.078 MT  UNASSIGNED'
expect_text desk/a.txt 'Price: 407.95 USD/MT'
ls -l desk/a.txt > mode
expect_text mode -rw-r-----
ls -l desk/register.csv > mode
expect_text mode -rw-rw-r--
[ "$(ls -A desk | tr '\n' ' ')" = 'a.txt register.csv ' ]

# A link could bring one sheet in twice, and couldn't be saved through.
ln -s a.txt desk/link.txt
expect_exit 2 "$PROGRAM" desk today.csv --factors factors.csv
expect_text err 'link.txt: a sheet has to be an ordinary file'
rm desk/link.txt

expect_exit 2 "$PROGRAM" desk missing.csv --factors factors.csv
expect_text err 'no such file or folder'

expect_exit 2 "$PROGRAM" missing today.csv --factors factors.csv
[ ! -e missing ]

expect_exit 0 "$PROGRAM" --help
expect_text out usage
