#!/bin/sh
# Pipes in 40 logs of 6 m, with 8.7 million points, and checks that they pack small and true.
set -eu

python3 -X utf8 "$(dirname "$0")/../examples/make_scan.py" 2 > pair
yard() {
  for shed in $(seq 20); do sed "s/^log /log shed $shed /" pair; done
}

yard | "$PROGRAM" pack /dev/stdin -o stock
test "$(wc -c < stock)" -lt 40000
yard | "$PROGRAM" check stock /dev/stdin > verdicts
test "$(grep -c 'ok$' verdicts)" = 40
"$PROGRAM" draw stock 'shed 20 keyaki 2' > sheet.svg
python3 -c 'import xml.etree.ElementTree as xml; xml.parse("sheet.svg")'
"$PROGRAM" draw stock 'shed 20 keyaki 2' -o saved.svg
cmp saved.svg sheet.svg
