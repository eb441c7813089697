#!/bin/sh
# Tests the output and exit codes of the built program, $PROGRAM. It runs in an empty folder.
set -eu

# Runs a command, saves what it prints in the files out and err, and checks its exit code.
expect_exit() {
  expected_code=$1
  shift
  code=0
  "$@" > out 2> err || code=$?
  if [ "$code" != "$expected_code" ]; then
    echo "$*: expected exit code $expected_code, but got $code: $(cat err)"
    exit 1
  fi
}

expect_text() {
  grep -qF -- "$2" "$1" || { echo "expected '$2' in $1, but got: $(cat "$1")"; exit 1; }
}

printf 'name,size,unpack_ms,needed_ms\nmenu,10MB,20,0\n' > level.csv
expect_exit 0 "$PROGRAM" level.csv -d 100MB/s -b 10MB
expect_text out '120 ms'

# By whatever name the chart is sent to standard output, nothing else goes with it.
mv out chart.svg
ln -s /dev/stdout link
for name in /dev/stdout /dev/fd/1 link; do
  expect_exit 0 "$PROGRAM" level.csv -d 100MB/s -b 10MB -o "$name"
  cmp out chart.svg
  "$PROGRAM" level.csv -d 100MB/s -b 10MB -o "$name" | cmp - chart.svg
done

expect_exit 1 "$PROGRAM" level.csv -d 100MB/s -b 9MB
expect_text err 'menu is too large'

expect_exit 2 "$PROGRAM" missing -d 100MB/s -b 10MB
expect_text err 'no such file or folder'

expect_exit 2 "$PROGRAM" - -d 100MB/s -b 10MB -o level.csv < level.csv
expect_text level.csv 'menu,10MB,20,0'

# By whatever name, the saved list can't go to standard output, the list or the chart's file.
expect_clash() {
  expect_exit 2 "$PROGRAM" level.csv -d 100MB/s -b 10MB -o "$1" --reorder "$2"
  expect_text err '--reorder'
  test ! -s out
  test ! -e new.svg
}

mkdir folder
ln -s . here
ln -s ../new.svg folder/dangling
ln level.csv same.csv
ln chart.svg same.svg
for name in - /dev/stdout /dev/fd/1 link out same.csv here/level.csv; do
  expect_clash new.svg "$name"
done
for name in "$PWD/new.svg" here/new.svg folder/../new.svg folder/dangling; do
  expect_clash new.svg "$name"
  expect_clash "$name" new.svg
done
expect_clash chart.svg same.svg

# The same name in another folder is no clash, and nor is a chart that goes to a pipe.
expect_exit 0 "$PROGRAM" level.csv -d 100MB/s -b 10MB -o other --reorder folder/other
cmp folder/other level.csv
"$PROGRAM" level.csv -d 100MB/s -b 10MB -o /dev/fd/3 --reorder new.csv 3>&1 > out | cmp - chart.svg
cmp new.csv level.csv

expect_exit 0 "$PROGRAM" --help
expect_text out usage
