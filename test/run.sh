#!/bin/sh
# Tests the output and exit codes of the built program, $PROGRAM. It runs in an empty folder.
set -eu

# Runs a command, saves what it prints in the files out and err, and checks its exit code.
expect_exit() {
  expected_code=$1
  shift
  code=0
  "$@" > out 2> err || code=$?
  if [ "$code" != "$expected_code" ]; then
    echo "$*: expected exit code $expected_code, but got $code: $(cat err)"
    exit 1
  fi
}

expect_text() {
  grep -qF -- "$2" "$1" || { echo "expected '$2' in $1, but got: $(cat "$1")"; exit 1; }
}

printf 'country,campaign,device,week,installs,spend\nUS,dragons,ios,W01,4,10.00\n' > rows.csv
expect_exit 0 "$PROGRAM" build rows.csv -o cube
expect_text out '1 row, 4 nodes, 1 distinct subtotal'

ln -s rows.csv link
expect_exit 2 "$PROGRAM" build rows.csv -o link
expect_text err "isn't a cube"
expect_exit 2 "$PROGRAM" build - -o rows.csv < rows.csv
expect_text rows.csv dragons

expect_exit 0 "$PROGRAM" build rows.csv -o /dev/null
expect_text out '1 row'

# Whatever name leads to standard output, and whether that's a file or a pipe, a build either gives
# it just the cube, or fails and gives it nothing.
expect_exit 0 "$PROGRAM" build rows.csv -o /dev/stdout
cmp out cube

expect_cube_or_failure() {
  if [ "$(cat code)" = 0 ]; then cmp out cube; else cmp out /dev/null; fi
}

build_to() {
  code=0
  "$PROGRAM" build rows.csv -o "$1" 3>&1 2> err || code=$?
  echo "$code" > code
}

ln -s /dev/stdout output
for name in /dev/stdout /dev/fd/1 /dev/fd/3 output; do
  build_to "$name" > out
  expect_cube_or_failure
  build_to "$name" | cat > out
  expect_cube_or_failure
done

# Regions may come from another folder or a pipe, but not from a folder itself.
mkdir plans
printf 'country,region\nUS,America\n' > plans/regions.csv
expect_exit 0 "$PROGRAM" drill cube --by country --regions plans/regions.csv
expect_text out America
for name in - /dev/stdin; do
  cat plans/regions.csv | expect_exit 0 "$PROGRAM" drill cube --by country --regions "$name"
  expect_text out America
done
expect_exit 2 "$PROGRAM" drill cube --by country --regions plans
cmp out /dev/null

# A lost answer is a failure, but a lost summary isn't, since the cube has been saved.
expect_exit 3 sh -c '"$PROGRAM" total cube > /dev/full'
expect_exit 3 sh -c '"$PROGRAM" drill cube --by week > /dev/full'
expect_exit 0 sh -c '"$PROGRAM" build rows.csv -o saved > /dev/full'
expect_text err 'the cube was saved'
cmp saved cube

expect_exit 0 "$PROGRAM" --help
expect_text out usage
