#!/bin/sh
# Tests the built program, $PROGRAM, with a pipe and real files. It runs in an empty folder.
set -eu

printf 'log 松 3\r\nlength 10.5\r\nring 0\r\n100 0\r\n-50 87\r\n-50 -87\r\n' |
  "$PROGRAM" pack /dev/stdin -o stock
"$PROGRAM" list stock > listing
grep -qx 'log 松 3' listing
grep -qx '  length 10.5' listing

# A pipe that breaks off is noticed as a file is.
printf 'log a\nlength 1\nring 0\n100 0\n-50 87\n-50 -8' | "$PROGRAM" pack /dev/stdin -o part 2> message
grep -qx 'timber: /dev/stdin: the last line has no line break, so the scan may be cut short' message

# No surface can pass near every point of a solid disc, wherever its center is moved.
awk 'BEGIN {
  print "log disc\nlength 1\nring 1"
  for (x = -200; x <= 200; x++) for (y = -200; y <= 200; y++) print x, y
}' > disc
cp stock before
code=0
"$PROGRAM" pack disc -o stock 2> message || code=$?
test "$code" = 1
grep -q '^timber: log disc: the ring at 1 has two points in one direction' message
cmp stock before

# A scan isn't written over by another of its names.
printf 'log a\nlength 1\nring 0\n100 0\n-50 87\n-50 -87\n' > scan
cp scan before
ln scan hard
ln -s scan soft
for pair in 'scan -o hard' 'scan -o soft' 'soft -o scan' '/dev/stdin -o scan'; do
  code=0
  "$PROGRAM" pack $pair < scan 2> message || code=$?
  test "$code" = 1
  grep -q 'the stock file would replace a scan$' message
  cmp scan before
done

# Nor by a link to it, when it isn't being packed.
cp scan other
for name in hard soft; do
  code=0
  "$PROGRAM" pack other -o $name 2> message || code=$?
  test "$code" = 1
  cmp scan before
done

# Looking for a scan doesn't get in the way of a pipe or of standard output.
"$PROGRAM" pack scan -o stock
"$PROGRAM" pack scan -o /dev/stdout | cmp - stock
"$PROGRAM" pack scan -o /dev/stdout > printed
cmp printed stock

# Verdicts that can't be written are trouble with a file, and not a crash.
code=0
"$PROGRAM" check stock scan > /dev/full 2> message || code=$?
test "$code" = 2
grep -q 'the disk is full$' message

# A saved drawing is the printed one, and a link to it stays a link.
"$PROGRAM" draw stock a > printed
ln -s beam latest
for name in beam latest; do
  echo old > beam
  "$PROGRAM" draw stock a -o $name > message 2>&1
  test ! -s message
  cmp beam printed
done
test -L latest
"$PROGRAM" draw stock a -o /dev/stdout | cmp - printed

# It doesn't replace its stock file or a scan by another of their names.
cp stock stock_before
ln stock stock_hard
ln -s stock stock_soft
for pair in 'stock -o stock_hard' 'stock -o stock_soft' 'stock_soft -o stock' '/dev/stdin -o stock'; do
  code=0
  "$PROGRAM" draw $pair a < stock 2> message || code=$?
  test "$code" = 1
  grep -qx "timber: ${pair##* }: the drawing would replace the stock file" message
  cmp stock stock_before
done

for name in hard soft; do
  code=0
  "$PROGRAM" draw stock a -o $name 2> message || code=$?
  test "$code" = 1
  grep -qx "timber: $name: the drawing would replace a scan" message
  cmp scan before
done

# No folder is made or replaced.
mkdir folder
for name in folder shed/ shed/beam; do
  code=0
  "$PROGRAM" draw stock a -o $name 2> message || code=$?
  test "$code" = 2
  grep -q "^timber: \"$name\": " message
  test -d folder
  test ! -e shed
done
