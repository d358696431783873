# What the scripts in this folder share. Each runs in an empty folder, with the built program in
# $PROGRAM, and keeps its current checks in the file `checks`.

# Ends the script. The message names the first of the checks, to show which run it was.
fail() {
  echo "$1"
  echo "The checks begin: $(head -n 1 checks | cut -c 1-200)"
  exit 1
}

# expect_exit CODE COMMAND...
# Runs a command, saves what it prints in the files out and err, and checks its exit code.
expect_exit() {
  expected_code=$1
  shift
  code=0
  "$@" > out 2> err || code=$?
  [ "$code" != 124 ] || fail "$*: this ran out of time"
  [ "$code" = "$expected_code" ] ||
    fail "$*: expected exit code $expected_code, but got $code: $(head -n 5 err)"
}

# expect_text FILE TEXT
expect_text() {
  grep -qF -- "$2" "$1" || fail "expected '$2' in $1, but got: $(cat "$1")"
}

# expect_lines COUNT FILE [PATTERN]
expect_lines() {
  lines=$(grep -c -- "${3:-}" "$2") || true
  [ "$lines" = "$1" ] || fail "expected $1 lines in $2 that match '${3:-}', but got $lines"
}

# expect_totals CODE TOTALS COMMAND...
# As expect_exit, and the report has to end with these totals.
expect_totals() {
  expected_code=$1 totals=$2
  shift 2
  expect_exit "$expected_code" "$@"
  [ "$(tail -n 1 out)" = "$totals" ] || fail "$*: expected '$totals', but got '$(tail -n 1 out)'"
}

# expect_in_time TOTALS CHECKS FIGURES...
# CHECKS is their text. They have to find no problem, within the script's $time_limit in seconds.
expect_in_time() {
  totals=$1
  printf '%s\n' "$2" > checks
  shift 2
  expect_totals 0 "$totals" timeout "$time_limit" "$PROGRAM" --problems checks "$@"
  expect_lines 1 out
}

# expect_passes COUNT CHECKS FIGURES...
# As expect_in_time, with this many evaluations that all pass.
expect_passes() {
  passed=$1
  shift
  expect_in_time "$passed passed, 0 failed, 0 lacking data" "$@"
}
