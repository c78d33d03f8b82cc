#!/bin/sh
# Plans a cloth of 1,000 strips, where a real one has about 24, and settles a conflict in it.
set -eu

design() {
  printf 'length 360\nhem 2\npattern gold\n'
  for motif in a b c d e f; do printf 'block babadua 8\nblock %s 11.5\n' "$motif"; done
  printf 'pattern green\nblock babadua 8\nblock plain %s adjustable 5 to 20\n' "$1"
  for _ in $(seq 500); do echo 'strips gold green'; done
  echo 'align gold babadua middle with green plain middle'
}

design 11.5 | "$PROGRAM" - > out
test "$(grep -c ' strip [0-9]' out)" = 1000

# The printed rows of pieces and waste add up to the printed total.
rows=$(awk '$4 == "strip" || $4 == "waste" { sum += $3 } END { printf "%.2f", sum }' out)
total=$(awk '/^In all/ { printf "%.2f", $(NF - 2) }' out)
test "$rows" = "$total"

code=0
design 12.25 | "$PROGRAM" - > out || code=$?
test "$code" = 1
grep -qF 'plain in pattern green, from 12.25 to 11.5 cm' out

# Here each long block could meet any of 10,000 short ones.
"$PROGRAM" - > out <<'END'
length 300
pattern long
  block motif 100
pattern short
  block thread 0.01
strips long short long short long short long short
align long motif with short thread
END
grep -qF 'waste 0 = 2400 cm woven' out

# Each of these strips has ten billion blocks, of which the preview draws the first thousand.
{
  printf 'length 1000000\npattern p\nblock a 0.0001\n'
  for _ in $(seq 1000); do echo 'strips p'; done
} | "$PROGRAM" - > out
test "$(grep -c ' strip [0-9]' out)" = 1000
grep -qF 'Only the top 0.1 cm of 1000000 cm is drawn' out

# An alignment has to hold five billion times here, and does once block b is changed.
finest() {
  printf 'length 1000000\nhem 1000000\nstrips p q p\nalign p a with q b\n'
  printf 'pattern p\nblock a 0.0001\nblock b 0.0001\n'
  printf 'pattern q\nblock a 0.0001\nblock b %s adjustable 0.0001 to 0.0004\n' "$1"
}

code=0
finest 0.0002 | "$PROGRAM" - > out || code=$?
test "$code" = 1
grep -qF 'b in pattern q, from 0.0002 to 0.0001 cm' out
finest 0.0001 | "$PROGRAM" - > out
grep -qF 'waste 0.0001 = 9000000.0001 cm woven' out

# The repeats are as unequal as they may be.
printf 'length 2\npattern p\nblock a 100000\npattern q\nblock b 1\nstrips p q\nalign p a with q b\n' |
  "$PROGRAM" - > out
grep -qF 'In all: pieces 4 + hems 0 + waste 0 = 4 cm woven' out
grep -qF 'No other way to cut needs less weaving.' out
