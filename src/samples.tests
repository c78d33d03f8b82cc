// Design files that the tests of several modules share.

// Line 10 is the alignment, so that what's added begins at line 11.
pub fn stole(
  added: Str,
  nkyimkyim: Str = "20",
  strips: Str = "gold green gold green gold",
) -> Text {
  """
    length 120
    hem 2
    pattern gold
    block babadua 10
    block nkyimkyim {nkyimkyim}
    pattern green
    block babadua 10
    block adwen 20 adjustable 18 to 24
    strips {strips}
    align gold babadua middle with green adwen middle
    {added}
    """
}

// Line 7 aligns a pattern of one block with another.
pub fn two_blocks(length: Str, leader: Str, partner: Str) -> Text {
  "length {length}\npattern p\nblock a {leader}\npattern q\nblock b {partner}\n"
    + "strips p q\nalign p a with q b\n"
}

// This needs a band of 61.53125, and line 8 gives it one of this length.
pub fn five_decimal_places(on_hand: Str) -> Text {
  """
    unit in
    length 60
    pattern gold
    block babadua 3.0625
    block plain 17
    strips gold
    top 1 babadua middle
    have gold {on_hand}
    """
}
