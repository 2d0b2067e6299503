# What the scripts in this folder share. Each `expect_` function ends the script if it isn't met, and
# says what it expected.

fail() {
  echo "$*" >&2
  exit 1
}

# Runs a command, saves what it prints in the files out and err, and checks its exit code.
expect_exit() {
  expected_code=$1
  shift
  code=0
  "$@" > out 2> err || code=$?
  [ "$code" = "$expected_code" ] || fail "$*: expected exit code $expected_code, but got $code: $(cat err)"
}

# expect_text FILE TEXT
expect_text() {
  grep -qF -- "$2" "$1" || fail "expected '$2' in $1, but got: $(cat "$1")"
}

# expect_match FILE PATTERN
expect_match() {
  grep -q -- "$2" "$1" || fail "expected a line like '$2' in $1, but got: $(cat "$1")"
}

# expect_count WHAT EXPECTED ACTUAL
expect_count() {
  [ "$3" -eq "$2" ] || fail "expected $2 $1, but got $3"
}

# expect_same FILE OTHER
expect_same() {
  cmp -s "$1" "$2" || fail "expected $1 to be the same as $2, but: $(diff "$1" "$2" | head -n 6)"
}

# Runs a function in a new folder, so that it can't rely on another's files, and names it if it fails.
check() (
  mkdir "$1"
  cd "$1"
  name=$1
  trap '[ $? -eq 0 ] || echo "failed: $name" >&2' EXIT
  "$name"
)
