#!/bin/sh
# Tests the output and exit codes of the built program, $PROGRAM. It runs in an empty folder.
set -eu
. "$(dirname "$0")/helpers.sh"

echo 'check balance: assets = funding' > checks
printf 'item,period,value\nassets,2026,100\n' > assets.csv
printf 'item,period,value\nfunding,2026,100.4\n' > close.csv
printf 'item,period,value\nfunding,2026,100.6\n' > far.csv

expect_exit 0 "$PROGRAM" checks assets.csv close.csv
expect_text out '1 passed, 0 failed, 0 lacking data'

expect_exit 1 "$PROGRAM" checks assets.csv far.csv
expect_text out 'The sides are at least 0.05 apart.'

expect_exit 3 "$PROGRAM" checks assets.csv
expect_text out '1 figure is missing.'

expect_exit 2 "$PROGRAM" checks missing.csv
expect_text err 'no such file or folder'

expect_exit 0 "$PROGRAM" --help
expect_text out usage
