#!/bin/sh
# However long the search for a change could take, the weaver is told of her conflict.
set -eu

# Reads a design with a conflict that nothing settles.
expect_answer() {
  code=0
  timeout 100 "$PROGRAM" - > "$1" || code=$?
  if [ "$code" != 1 ]; then
    echo "$1: expected exit code 1, but got $code"
    exit 1
  fi
  grep -qF "can't hold" "$1"
  grep -qF 'though there may be one' "$1"
}

# A hundred blocks of uneven lengths, of which every other one is adjustable.
uneven_pattern() {
  echo "pattern $1"
  for n in $(seq 50); do
    length=$((3 + (n * n * $2 + n / 3) % 7))
    echo "block a $((3 + (n * n * n * $2 + n / 5) % 7))"
    echo "block b $length adjustable $((length - 1)) to $((length + 1))"
  done
}

{
  printf 'length 360\nhem 2\nstrips p q p q\nalign p a with q a\n'
  uneven_pattern p 2
  uneven_pattern q 3
} | expect_answer many_blocks &
many_blocks=$!

wait $many_blocks
