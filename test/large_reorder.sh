#!/bin/sh
# Reorders half a million assets with the built program, $PROGRAM. It runs in an empty folder.
set -eu

# After some music come the tiles, of which play first needs the last. That depends on all the
# others: along a chain, through a name that they share, or by naming each of them in one cell.
for shape in chain repeats fan; do
  awk -v shape="$shape" -v count=500000 'BEGIN {
    print "name,size,unpack_ms,needed_ms,after"
    print "music,8MB,0,9000000,"
    for (i = 1; i <= count; i++) {
      name = shape == "repeats" ? "tile" : "tile " i
      printf "%s,1MB,2,%d,", name, (count - i) * 5
      if (shape != "fan") printf "%s", previous
      if (shape == "fan" && i == count) for (j = 1; j < count; j++) printf "tile %d;", j
      print ""
      previous = name
    }
  }' > level.csv

  # Work that grew with the square of the rows would take far longer than this.
  timeout 60 "$PROGRAM" level.csv -d 100MB/s -b 8MB -o chart.svg --reorder new.csv > summary

  grep -q '^100 MB/s  5,000,082 ms  5,000,002 ms  5,000,002 ms$' summary
  { sed 2d level.csv; sed -n 2p level.csv; } | cmp - new.csv
  test "$(wc -c < chart.svg)" -lt 200000
done
