#!/bin/sh
# While a slow machine is idle, every queued view weighs it again whenever any copy of a file ends.
# That has to take seconds, print few lines, and change no view's machine or times.
set -eu

# Prints an office of ten fast machines, one with 200 files, and 150 views that need them all. With
# own=1, each view needs a small file of its own too. `home` says which machine has the files.
office() {
  awk "$@" 'BEGIN {
    for (f = 0; f < 200; f++) { print "file t" f "@1 size=150MB"; all = all (f ? "," : "") "t" f "@1" }
    for (v = 0; own && v < 150; v++) { print "file c" v "@1 size=1MB"; small = small ",c" v "@1" }
    for (m = 0; m < 10; m++) print "machine m" m " disk=500GB link=1Gbps has=" (m == home ? all small : "")
    for (v = 0; v < 150; v++) print "view v" v " takes=20m limit=12h needs=" all (own ? ",c" v "@1" : "")
  }'
}

table() { sed -n '/^View /,/^Copied /p' "$1"; }

# Runs the office in the file `plain`, with and without these machines.
expect_no_harm() {
  "$PROGRAM" plain > expected
  { cat plain; printf 'machine %s\n' "$@"; } > slow
  timeout 60 "$PROGRAM" slow > report
  test "$(table report)" = "$(table expected)"
  test "$(grep -c ' waits for ' report)" -le 150
}

laptop='laptop disk=500GB link=10Mbps'

office > plain
expect_no_harm "$laptop"

# No two views need the same files.
office -v own=1 > plain
expect_no_harm "$laptop"

# The files are on the last machine, and there's more than one that's unused.
office -v home=9 > plain
expect_no_harm "$laptop" 'tablet disk=500GB link=1Mbps' 'tiny disk=1GB link=1Gbps'

# A machine is busy throughout with another project, so every view would copy there.
{
  office
  echo 'file other@1 size=1GB'
  echo 'machine other disk=500GB link=1Gbps has=other@1'
  echo 'view other needs=other@1 takes=6h limit=0s'
} > plain
expect_no_harm "$laptop"
