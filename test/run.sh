#!/bin/sh
# Tests the output and exit codes of the built program, $PROGRAM. It runs in an empty folder.
set -eu

# Runs a command, saves what it prints in the files out and err, and checks its exit code.
expect_exit() {
  expected_code=$1
  shift
  code=0
  "$@" > out 2> err || code=$?
  if [ "$code" != "$expected_code" ]; then
    echo "$*: expected exit code $expected_code, but got $code: $(cat err)"
    exit 1
  fi
}

expect_text() {
  grep -qF -- "$2" "$1" || { echo "expected '$2' in $1, but got: $(cat "$1")"; exit 1; }
}

printf 'single;RICE;Arroz\n' > rice.txt
expect_exit 0 "$PROGRAM" rice.txt
expect_text out '0 problems'

expect_exit 2 "$PROGRAM" missing
expect_text err 'no such file or folder'

expect_exit 0 "$PROGRAM" --help
expect_text out usage

printf 'single;CAN;Lata\npack;SIX;Fardo;;6;CAN\nprice;CAN;1;3,49\nprice;SIX;1;20,95\n' > dearer.txt
expect_exit 1 "$PROGRAM" - < dearer.txt
expect_text out 'costs R$ 3,491... a unit, against R$ 3,49 in 1 x CAN'

expect_exit 0 "$PROGRAM" dearer.txt --reprice fair.txt
expect_text fair.txt 'price;SIX;1;20,94'

# A link counts as a file that exists, even if it leads nowhere.
ln -s nowhere link
for new in fair.txt link missing/new.txt; do
  expect_exit 2 "$PROGRAM" rice.txt --reprice "$new"
  expect_text err "$new"
  test ! -s out
done

test ! -e nowhere
expect_text fair.txt 'price;SIX;1;20,94'
