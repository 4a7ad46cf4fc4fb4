#!/bin/sh
# Tests the built program, $PROGRAM, with a pipe and real files. It runs in an empty folder.
set -eu

printf 'log 松 3\r\nlength 10.5\r\nring 0\r\n100 0\r\n-50 87\r\n-50 -87\r\n' |
  "$PROGRAM" pack /dev/stdin -o stock
"$PROGRAM" list stock > listing
grep -qx 'log 松 3' listing
grep -qx '  length 10.5' listing
