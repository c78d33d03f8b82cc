#!/bin/sh
# Plans full-size cloths for a short warp, with five bands on hand that have ten flaws.
set -eu

# Takes the number of strips, and how far each lies below the last.
stairs() {
  printf 'length 300\nhem 2\nwarp 1500\npattern p\nblock a 8\nblock b 32\n'
  for _ in $(seq "$1"); do echo 'strips p'; done
  echo "align p a with p a offset $2"
}

on_hand() {
  for from in 0 3 12.5 21 39; do
    printf 'have p 1100 from %s\nflaw 320 to 331\nflaw 700 to 704\n' "$from"
  done
}

expect_plan() {
  "$PROGRAM" - > out
  test "$(grep -c ' strip [0-9]' out)" = "$1"
  grep -qF "$2" out
  awk '$5 == "weave" && $6 > 1500 { exit 1 }' out
}

{ stairs 24 20; on_hand; } | expect_plan 24 'This is the best way to cut.'
{ stairs 6 7.0001; on_hand; } | expect_plan 6 'This is the best way to cut.'

# A new band has room for four pieces at most, and one on hand for three.
stairs 24 7 | expect_plan 24 'This is the best way found.'
test "$(grep -c ': weave ' out)" = 6
{ stairs 24 7; on_hand; } | expect_plan 24 'This is the best way found.'
test "$(grep -c ': weave ' out)" = 3

{ stairs 1000 7.01; on_hand; } | expect_plan 1000 'This is the best way found.'
test "$(grep -c ': weave ' out)" = 247

# For strip 5 to begin on a whole a, its hem is the last 2 cm of a b.
expect_top() {
  { stairs "$1" "$2"; on_hand; echo 'top 5 a'; } | expect_plan "$1" "$3"
  grep -q ' strip 5  *30 cm into b ' out
}

expect_top 24 20 'This is the best way to cut.'
expect_top 6 7.0001 'This is the best way to cut.'
expect_top 1000 7.01 'This is the best way found.'
