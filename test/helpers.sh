# Helpers for the scripts beside this file. Each of them starts in an empty folder, with the built
# program's path in $PROGRAM.

fail() {
  echo "$*"
  exit 1
}

# Runs a command, saves what it prints in the files out and err, and checks its exit code.
expect_exit() {
  expected_code=$1
  shift
  code=0
  "$@" > out 2> err || code=$?
  [ "$code" = "$expected_code" ] ||
    fail "$*: expected exit code $expected_code, but got $code: $(cat out err)"
}

expect_text() {
  grep -q -- "$2" "$1" || fail "expected '$2' in $1, but got: $(cat "$1")"
}

# Reads a zone whose first line is an $INCLUDE. Takes the exit code, the zone and --directory.
# A success has no message, and a failure prints nothing but one message about that line.
expect_include() {
  (expect_exit "$1" "$PROGRAM" records "$2" --directory "$3") || fail "for $(cat "$2")"
  if [ "$1" = 0 ]; then
    [ ! -s err ]
  else
    [ ! -s out ] && [ "$(wc -l < err)" -eq 1 ] && [ "$(cut -d: -f1-3 err)" = "zonesplit: $2:1" ]
  fi || fail "$(cat "$2") in $3 printed: $(cat out err)"
}
