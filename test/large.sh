#!/bin/sh
# Runs an office far larger than a real one: 50 machines, which are each switched off once, 320
# files and 2,000 views, on a network that loses messages.
set -eu

awk 'BEGIN {
  for (file = 0; file < 320; file++) printf "file f%d@1 size=%dMB\n", file, 100 + file * 37 % 1900

  # The first 40 machines each hold one project, of eight files.
  for (machine = 0; machine < 50; machine++) {
    printf "machine m%d disk=80GB link=%s has=", machine, machine % 2 ? "100Mbps" : "1Gbps"
    for (n = 0; machine < 40 && n < 8; n++) printf "%sf%d@1", n ? "," : "", machine * 8 + n
    printf "\noff m%d at=%dm for=20m\n", machine, 1 + machine * 53 % 300
  }

  for (view = 0; view < 2000; view++) {
    printf "view v%d takes=%dm limit=%dm needs=", view, 2 + view * 7 % 29, view * 11 % 600
    for (n = 0; n < 6; n++) printf "%sf%d@1", n ? "," : "", view * 13 % 40 * 8 + (view + n) % 8
    printf "\n"
  }

  print "network loss=5% duplicates=1% delay=1ms..20ms"
}' > office

"$PROGRAM" office > report
grep -q '^Finished 2,000 of 2,000 views' report
test "$(grep -c ' is done: ' report)" = 2000

# The same office, with views that move to save as little as a second.
echo 'moves saving=1s' >> office
"$PROGRAM" office > report
grep -q '^Finished 2,000 of 2,000 views' report
moves=$(grep -c ' moves from ' report)
grep -q "^Made $moves moves, which left " report

# And with every machine cleaned every ten minutes for ten hours, the latest cleaning listed first.
awk 'BEGIN {
  for (at = 600; at > 0; at -= 10) {
    for (machine = 0; machine < 50; machine++) printf "clean m%d at=%dm\n", machine, at
  }
}' >> office
"$PROGRAM" office > report
grep -q '^Finished 2,000 of 2,000 views' report
test "$(grep -c -e ' is cleaned, which frees ' -e ' misses its cleaning' report)" = 3000

# The largest files on the fastest links. Each view clears the one before's file and copies its own,
# so the bytes add up to more than 64 bits hold.
awk 'BEGIN {
  print "file f0@1 size=500TB\nfile f1@1 size=500TB"
  print "machine store disk=1000TB link=8000000Gbps has=f0@1,f1@1"
  print "machine small disk=500TB link=8000000Gbps"
  print "view long needs= takes=12h limit=0s"
  for (view = 0; view < 20000; view++) {
    printf "view v%d needs=f%d@1 takes=0s limit=0s at=%ds\n", view, view % 2, 1 + view * 2
  }
}' > office

"$PROGRAM" office > report
grep -q '^Copied 10,000,000,000,000,000,000 bytes (10000000 TB), and sent 10000000 TB' report
