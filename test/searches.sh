#!/bin/sh
# However long the search for a change could take, the weaver is told of her conflict.
set -eu

# Reads a design with a conflict that the search has to give up on.
expect_answer() {
  code=0
  timeout 100 "$PROGRAM" - > "$1" 2> "$1.err" || code=$?
  if [ "$code" != 1 ]; then
    echo "$1: expected exit code 1, but got $code"
    exit 1
  fi
  test ! -s "$1.err"
  grep -qF "can't hold" "$1"
  grep -qF 'though there may be one' "$1"
}

# A hundred blocks of uneven lengths, of which every other one is adjustable.
uneven_pattern() {
  echo "pattern $1"
  for n in $(seq 50); do
    length=$((3 + (n * n * $2 + n / 3) % 7))
    echo "block a $((3 + (n * n * n * $2 + n / 5) % 7))"
    echo "block b $length adjustable $((length - 1)) to $((length + 1))"
  done
}

{
  printf 'length 360\nhem 2\nstrips p q p q\nalign p a with q a\n'
  uneven_pattern p 2
  uneven_pattern q 3
} | expect_answer many_blocks &
many_blocks=$!

# Each try lists the thousands of ways that a long repeat can meet a short one.
expect_answer unequal_repeats <<'END' &
length 360
pattern p
  block a 100.01
  block b 20 adjustable 19.9 to 20.1
  block a 33.33 adjustable 30 to 35
  block c 7.77
pattern q
  block t 0.01
  block u 0.003 adjustable 0.002 to 0.005
strips p q p q
align p a with q t
align p c with q t
align p c middle with q t
END
unequal_repeats=$!

# The tries are quick, but two equations then narrow a vast range by one step at a time.
expect_answer wide_ranges <<'END' &
length 3000
pattern p
  block a 10 adjustable 1 to 1000000
  block b 10 adjustable 1 to 1000000
pattern q
  block a 10 adjustable 1 to 1000000
  block b 10 adjustable 1 to 1000000
strips p q p
align 1 a with 2 a
align 1 b with 2 b offset 0.0001
align 2 a with 3 a
align 2 b with 3 b offset 0.0001
END
wide_ranges=$!

# Millions of pairs of lengths line up all the way down, but too far apart for the cloth to show it.
{
  printf 'length 400\nstrips p q\nalign p a with q a offset 500\n'
  for name in p q; do
    echo "pattern $name"
    for _ in 1 2 3 4; do printf 'block a 0.5\nblock a 4.5 adjustable 0.5 to 8.5\n'; done
  done
} | expect_answer never_in_view &
never_in_view=$!

failed=0
for job in $many_blocks $unequal_repeats $wide_ranges $never_in_view; do wait "$job" || failed=1; done
exit $failed
