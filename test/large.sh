#!/bin/sh
# Charts 200,000 assets with the built program, $PROGRAM. It runs in an empty folder.
set -eu

awk 'BEGIN {
  print "name,size,unpack_ms,needed_ms"
  for (i = 1; i <= 200000; i++) print "<tile " i ">,1MB,2," i * 5
}' > level.csv

"$PROGRAM" level.csv -d 100MB/s -d 300MB/s -d 5GB/s -b 8MB -o chart.svg > summary

# At 100 MB/s, tile i arrives at 10i + 2 ms. At the other speeds, the first tile is the tightest.
grep -q '^100 MB/s  *1,000,002 ms  *200,000  <tile 200000>$' summary
grep -q '^300 MB/s  *1 ms  *1  <tile 1>$' summary
grep -q '^5 GB/s  *0 ms  *0  -$' summary
grep -q 'and 199,984 more late assets' chart.svg
test "$(wc -c < chart.svg)" -lt 200000

# At 100 MB/s, the first tile stalls for 7 ms and each of the others for 5, so they go by lateness.
"$PROGRAM" level.csv -d 100MB/s -d 300MB/s -d 5GB/s -b 8MB -o same.svg --top 3 > short
cmp chart.svg same.svg
{
  head -n 7 summary
  cat <<'END'
Late at 100 MB/s with no loading screen:
   needed at       late by  stall  asset
        5 ms          7 ms   7 ms  <tile 1>
  999,995 ms    999,997 ms   5 ms  <tile 199999>
1,000,000 ms  1,000,002 ms   5 ms  <tile 200000>
and 199,997 more late assets
END
  tail -n 4 summary
} | diff - short
