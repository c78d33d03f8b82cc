#!/bin/sh
# The largest designs for which an offer is promised get one, and it gives cutting marks.
set -eu

expect_offer() {
  cat > design
  code=0
  "$PROGRAM" design > out || code=$?
  test "$code" = 1
  grep -qF -- "$1" out || { echo "expected '$1', but got: $(cat out)"; exit 1; }
  awk 'NR == FNR { if ($7 == "from") offered[$2 + 0] = $10; next }
    FNR in offered { $3 = offered[FNR] } { print }' out design | "$PROGRAM" - > marks
}

alternating_strips() {
  for _ in $(seq 12); do echo 'strips p q'; done
}

# Takes a name, and the lengths of a babadua and a plain block in turn.
eight_blocks() {
  echo "pattern $1"
  shift
  while [ $# -gt 0 ]; do
    printf 'block babadua %s\nblock plain %s adjustable %s to %s\n' "$1" "$2" $(($2 - 2)) $(($2 + 2))
    shift 2
  done
}

{
  printf 'length 400\nhem 2\nalign p babadua middle with q plain middle\n'
  eight_blocks p 8 4 7 6 4 4 5 9
  eight_blocks q 8 7 9 6 6 4 6 7
  alternating_strips
} | expect_offer 'plain in pattern q, from 4 to 3 cm'

# The one length that works is nearly a million steps away.
{
  printf 'length 1000000\nalign p a with q a\nalign q a with p a\n'
  for name in p q; do
    echo "pattern $name"
    for length in 1 3.3333 100 7.5 12.3456 1 40; do echo "block a $length"; done
    if [ $name = p ]; then echo 'block b 99.9997'; else echo 'block b 1 adjustable 1 to 101'; fi
  done
  alternating_strips
} | expect_offer 'b in pattern q, from 1 to 99.9997 cm'

# No seam conflicts by itself, but 24 stairs don't fit on the cloth until they're shallow enough.
{
  printf 'length 100\nalign p a with p a end offset 90\n'
  printf 'pattern p\nblock a 3.3333 adjustable 1 to 100\n'
  for _ in $(seq 7); do echo 'block b 100'; done
  for _ in $(seq 24); do echo 'strips p'; done
} | expect_offer 'a in pattern p, from 3.3333 to 85.6522 cm'

# Changing four blocks would line this cloth up, but not so that it begins as she asked.
for top in '1 babadua' '12 babadua middle'; do
  {
    printf 'length 56\nhem 2\nalign p babadua middle with q plain middle\ntop %s\n' "$top"
    eight_blocks p 8 4 7 6 4 4 5 9
    eight_blocks q 8 7 9 6 6 4 6 7
    alternating_strips
  } | expect_offer 'To make every alignment hold, change:'
done

# Half a million shorter lengths suit the alignment, but not the top.
{
  printf 'length 100\nalign p a with q a\ntop 13 a\n'
  printf 'pattern p\nblock a 3.3333\nblock b 1 adjustable 1 to 101\n'
  printf 'pattern q\nblock a 100\nblock b 100\n'
  alternating_strips
} | expect_offer 'b in pattern p, from 1 to 96.6667 cm'

# The ranges are wide, and each plain block is 4 too long or too short.
{
  printf 'length 400\nhem 2\nalign p babadua middle with q plain middle\n'
  eight_blocks p 8 10 7 8 4 2 5 11
  eight_blocks q 8 1 9 8 6 7 6 2
  alternating_strips
} | sed 's/adjustable .*/adjustable 0.5 to 20/' | expect_offer 'To make every alignment hold, change:'

# Three patterns need all twelve of their adjustable blocks changed.
{
  printf 'length 400\nhem 2\ntop 12 babadua\n'
  for name in p r; do echo "align $name babadua middle with q plain middle"; done
  eight_blocks p 8 4 7 6 4 4 5 9
  eight_blocks q 8 7 9 6 6 4 6 7
  eight_blocks r 5 8 4 6 4 7 7 7
  for _ in $(seq 4); do echo 'strips p q r r p q'; done
} | expect_offer 'plain in pattern r, from 6 to 5.5 cm'
