#!/bin/sh
# Tests the output and exit codes of the built program, $PROGRAM. It runs in an empty folder.
set -eu

# Runs a command, saves what it prints in the files out and err, and checks its exit code.
expect_exit() {
  expected_code=$1
  shift
  code=0
  "$@" > out 2> err || code=$?
  if [ "$code" != "$expected_code" ]; then
    echo "$*: expected exit code $expected_code, but got $code: $(cat err)"
    exit 1
  fi
}

expect_text() {
  grep -qF -- "$2" "$1" || { echo "expected '$2' in $1, but got: $(cat "$1")"; exit 1; }
}

cat > office <<'END'
file tower@1 size=1GB
machine home disk=9GB link=80Mbps has=tower@1
machine spare disk=9GB link=80Mbps
view a needs=tower@1 takes=5m limit=1h
view b needs=tower@1 takes=1m limit=1h
END
expect_exit 0 "$PROGRAM" office
expect_text out 'Finished 2 of 2 views by 0:05:00.'
expect_text out 'Copied 1,000,000,000 bytes'

expect_exit 1 "$PROGRAM" office --until 3m
expect_text out "a didn't finish"

expect_exit 2 "$PROGRAM" missing
expect_text err 'no such file or folder'

expect_exit 0 "$PROGRAM" --help
expect_text out usage
