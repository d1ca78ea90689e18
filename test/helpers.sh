# The checks that the scripts share. Each stops the script with a message if it fails.

top=$(dirname "$0")/..

fail() { echo "$*"; exit 1; }

# expect_exit CODE COMMAND... runs a command, and saves what it prints in the files out and err.
expect_exit() {
  expected_code=$1
  shift
  code=0
  "$@" > out 2> err || code=$?
  [ "$code" = "$expected_code" ] ||
    fail "$*: expected exit code $expected_code, but got $code: $(excerpt err)"
}

excerpt() { head -c 2000 "$1"; }

# expect_text FILE TEXT
expect_text() { grep -qF -- "$2" "$1" || fail "expected '$2' in $1, but got: $(excerpt "$1")"; }

# expect_line LINE looks for a whole line of the report.
expect_line() { grep -qxF -- "$1" out || fail "expected the line '$1', but got: $(excerpt out)"; }

# expect_row ROW looks for a row of its table, whatever the spaces between the columns.
expect_row() {
  tr -s ' ' < out | grep -qxF -- "$1" || fail "expected the row '$1', but got: $(excerpt out)"
}

# expect_same FILE WHAT compares a file with standard input, which WHAT describes.
expect_same() { diff - "$1" || fail "$1 isn't the same as $2"; }

# Prints the cellar of examples/camembert.txt, with no schedules.
camembert() { grep -v '^schedule' "$top/examples/camembert.txt"; }
