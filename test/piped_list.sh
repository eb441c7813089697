#!/usr/bin/env bash
# Sends a list to the built program, $PROGRAM, through pipes and descriptors, which the simulated
# machine doesn't have. It runs in an empty folder.
set -eu

chart() { "$PROGRAM" "$@" -d 100MB/s -b 1GB; }

# Runs a command whose option $1 names list.csv, which holds the same text as original.csv.
expect_refusal() {
  local option=$1 command=$2 code=0
  cp original.csv list.csv
  eval "$command" > out 2> err || code=$?
  if [ "$code" != 2 ] || ! grep -qF -- "$option would overwrite the list" err || [ -s out ] ||
    ! cmp -s list.csv original.csv || [ -e other ]; then
    echo "$command: expected a refusal that writes nothing, but got exit code $code: $(cat err)"
    exit 1
  fi
}

printf 'name,size,unpack_ms,needed_ms\nb,100MB,0,5000\na,1MB,0,0\n' > original.csv
expect_refusal --out 'cat list.csv | chart /dev/stdin -o list.csv'
expect_refusal --reorder 'cat list.csv | chart /dev/fd/0 -o other --reorder list.csv'

# A file that holds a different list may be replaced.
printf '%s\n' name,size,unpack_ms,needed_ms,after c,50MB,0,9000, b,100MB,0,5000, a,1MB,0,0,b |
  chart /dev/stdin -o chart.svg --reorder list.csv > out
printf '%s\n' name,size,unpack_ms,needed_ms,after b,100MB,0,5000, a,1MB,0,0,b c,50MB,0,9000, |
  cmp - list.csv
diff - out <<'END'
3 assets, 151 MB in all, through a buffer of 1 GB

drive     head start  stalls  set by
100 MB/s    1,510 ms       1  a

drive     as given   by need     floor
100 MB/s  1,510 ms  1,010 ms  1,010 ms
Saved the order by need.

Late at 100 MB/s with no loading screen:
needed at   late by     stall  asset
     0 ms  1,510 ms  1,510 ms  a
END

# However a list gets there, neither output replaces it. Bash passes a long here-string in a
# temporary file, where a short one goes through a pipe.
mkfifo fifo
ln -s /dev/stdin stdin_link
ln -s fifo fifo_link
ways=(
  'chart <(cat list.csv) $outputs'
  'cat list.csv > fifo & chart fifo $outputs'
  'cat list.csv > fifo & chart fifo_link $outputs'
  'cat list.csv | chart /dev/fd/7 $outputs 7<&0 < /dev/null'
  'chart /dev/fd/7 $outputs 7< original.csv'
  'chart /dev/fd/7 $outputs 7<<< "$(cat list.csv)"'
  'chart stdin_link $outputs < list.csv'
  'cat list.csv | chart stdin_link $outputs'
  'chart stdin_link $outputs <<< "$(cat list.csv)"'
)
for name in - /dev/stdin /dev/fd/0 /proc/self/fd/0; do
  [ "$name" = - ] || [ -e "$name" ] || continue
  ways+=(
    "cat list.csv | chart $name \$outputs"
    "chart $name \$outputs < list.csv"
    "chart $name \$outputs < original.csv"
    "chart $name \$outputs <<< \"\$(cat list.csv)\""
  )
done

for rows in 1 20000; do
  { echo name,size,unpack_ms,needed_ms; seq -f 'a%g,1,0,0' "$rows"; } > original.csv
  for way in "${ways[@]}"; do
    outputs='-o list.csv --reorder other'
    expect_refusal --out "$way"
    outputs='-o other --reorder list.csv'
    expect_refusal --reorder "$way"

    # It's only refused for the file that holds it.
    outputs='-o chart.svg --reorder new.csv'
    echo 'an earlier list' > new.csv
    eval "$way" > out
    cmp new.csv original.csv
  done
done

# An ordinary file may be saved over a copy of itself, even by a link, or if it's standard input too.
ln -s original.csv file_link
for name in original.csv file_link; do
  cp original.csv list.csv
  chart "$name" -o list.csv < original.csv > out
  grep -q '^<svg' list.csv
done
