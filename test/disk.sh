#!/bin/sh
# Tests that the built program, $PROGRAM, refuses a real block device as --out. No driver has the
# number 0, so there's no disk behind this one, and nothing can be written to it.
set -eu

if ! mknod disk b 0 0 2> err; then
  echo "a block device can't be made here: $(cat err)" > "$SKIP_FILE"
  exit 0
fi

ln -s disk link
printf 'week,installs,spend\nW01,4,10.00\n' > rows.csv
for name in disk link; do
  code=0
  "$PROGRAM" build rows.csv -o "$name" --categories week > out 2> err || code=$?
  if [ "$code" != 2 ] || [ -s out ] || ! grep -qF "isn't a cube" err || [ ! -b "$name" ]; then
    echo "expected -o $name to be refused with exit code 2, but got $code: $(cat out err)"
    exit 1
  fi
done
