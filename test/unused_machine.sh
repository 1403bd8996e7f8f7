#!/bin/sh
# While a slow machine is idle, every queued view weighs it again whenever any copy of a file ends.
# That has to take seconds, print few lines, and change no view's machine or times.
set -eu

# Prints an office of ten fast machines, one with 200 files, and 150 views that need them all.
office() {
  awk 'BEGIN {
    for (f = 0; f < 200; f++) { print "file t" f "@1 size=150MB"; all = all (f ? "," : "") "t" f "@1" }
    for (m = 0; m < 10; m++) print "machine m" m " disk=500GB link=1Gbps has=" (m ? "" : all)
    for (v = 0; v < 150; v++) print "view v" v " takes=20m limit=12h needs=" all
  }'
}

table() { sed -n '/^View /,/^Copied /p' "$1"; }

office > plain
"$PROGRAM" plain > expected
{ cat plain; echo 'machine laptop disk=500GB link=10Mbps'; } > slow
timeout 60 "$PROGRAM" slow > report
test "$(table report)" = "$(table expected)"
test "$(grep -c ' waits for ' report)" -le 150
