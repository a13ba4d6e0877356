# What the scripts here share. With no #! line, this isn't run as a test itself.

fail() {
  echo "$1"
  exit 1
}

# expect_exit CODE COMMAND...
# Runs the command, and saves what it prints in the files out and err.
expect_exit() {
  expected_code=$1
  shift
  code=0
  "$@" > out 2> err || code=$?
  [ "$code" != 124 ] || fail "$*: took too long"  # That's the exit code of `timeout`.
  [ "$code" = "$expected_code" ] ||
    fail "$*: expected exit code $expected_code, but got $code: $(cat err)"
}

# expect_count FILE PATTERN COUNT
expect_count() {
  count=$(grep -c "$2" "$1" || true)
  [ "$count" = "$3" ] || fail "expected $3 lines with '$2' in $1, but got $count"
}

# expect_text FILE TEXT
expect_text() {
  grep -qF -- "$2" "$1" || fail "expected '$2' in $1, but got: $(cat "$1")"
}
