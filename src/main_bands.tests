// The pages of designs with a warp or bands on hand, word for word.
import ./main { expect_marks }
import ./samples { five_decimal_places, stole }

test "a warp that's too short for one band gives two" {
  input = stole("warp 289")
  expect_marks(input, """
    Cut 5 pieces of 124 cm, including a hem of 2 cm at each end.
    Begin each new band with its first block. Measure marks from their band's beginning.

    Pattern gold, band 1: weave 274 cm. It repeats every 30 cm.
      From   To  Length  Use      Begins
         0  124     124  strip 1  at babadua (repeat 1, block 1)
       124  150      26  waste
       150  274     124  strip 3  at babadua (repeat 6, block 1)
      pieces 240 + hems 8 + waste 26 = 274 cm woven

    Pattern gold, band 2: weave 124 cm. It repeats every 30 cm.
      From   To  Length  Use      Begins
         0  124     124  strip 5  at babadua (repeat 1, block 1)
      pieces 120 + hems 4 + waste 0 = 124 cm woven

    Pattern green, band 1: weave 289 cm. It repeats every 30 cm.
      From   To  Length  Use      Begins
         0   15      15  waste
        15  139     124  strip 2  5 cm into adwen (repeat 1, block 2)
       139  165      26  waste
       165  289     124  strip 4  5 cm into adwen (repeat 6, block 2)
      pieces 240 + hems 8 + waste 41 = 289 cm woven

    In all: pieces 600 + hems 20 + waste 67 = 687 cm woven
    This is the best way to cut.
    """)
}

test "the cloth's top moves to suit a band on hand" {
  input = stole("have gold 274 from 7", strips: "gold green gold")
  expect_marks(input, """
    Cut 3 pieces of 124 cm, including a hem of 2 cm at each end.
    Begin each new band with its first block. Measure marks from their band's beginning.

    Pattern gold, band 1: 274 cm on hand (line 11). It repeats every 30 cm.
      From   To  Length  Use      Begins
         0  124     124  strip 1  7 cm into babadua (repeat 1, block 1)
       124  150      26  waste
       150  274     124  strip 3  7 cm into babadua (repeat 6, block 1)
      pieces 240 + hems 8 + waste 26 + left 0 = 274 cm on hand

    Pattern green, band 1: weave 146 cm. It repeats every 30 cm.
      From   To  Length  Use      Begins
         0   22      22  waste
        22  146     124  strip 2  12 cm into adwen (repeat 1, block 2)
      pieces 120 + hems 4 + waste 22 = 146 cm woven

    In all: pieces 360 + hems 12 + waste 48 + left 0 = 274 cm on hand + 146 cm woven
    This is the best way to cut.
    """)
}

test "flaws are skipped, and a band that's too short is left whole" {
  input = stole("""
    warp 154
    have gold 460
    flaw 124 to 126
    flaw 170 to 185
    flaw 175 to 180
    have green 100
    have green 150 from 12.5
    """)
  expect_marks(input, """
    Cut 5 pieces of 124 cm, including a hem of 2 cm at each end.
    Begin each new band with its first block. Measure marks from their band's beginning.

    Pattern gold, band 1: 460 cm on hand (line 12). It repeats every 30 cm.
      From   To  Length  Use      Begins
         0  124     124  strip 1  at babadua (repeat 1, block 1)
       124  210      86  waste
       210  334     124  strip 3  at babadua (repeat 8, block 1)
       334  460     126  left
      pieces 240 + hems 8 + waste 86 + left 126 = 460 cm on hand

    Pattern gold, band 2: weave 124 cm. It repeats every 30 cm.
      From   To  Length  Use      Begins
         0  124     124  strip 5  at babadua (repeat 1, block 1)
      pieces 120 + hems 4 + waste 0 = 124 cm woven

    Pattern green, band 1: 100 cm on hand (line 16). It repeats every 30 cm.
      From   To  Length  Use   Begins
         0  100     100  left
      pieces 0 + hems 0 + waste 0 + left 100 = 100 cm on hand

    Pattern green, band 2: 150 cm on hand (line 17). It repeats every 30 cm.
       From     To  Length  Use      Begins
          0    2.5     2.5  waste
        2.5  126.5     124  strip 2  5 cm into adwen (repeat 1, block 2)
      126.5    150    23.5  left
      pieces 120 + hems 4 + waste 2.5 + left 23.5 = 150 cm on hand

    Pattern green, band 3: weave 139 cm. It repeats every 30 cm.
      From   To  Length  Use      Begins
         0   15      15  waste
        15  139     124  strip 4  5 cm into adwen (repeat 1, block 2)
      pieces 120 + hems 4 + waste 15 = 139 cm woven

    In all: pieces 600 + hems 20 + waste 103.5 + left 249.5 = 710 cm on hand + 263 cm woven
    This is the best way to cut.
    """)
}

test "with enough on hand, as little of it as possible is used" {
  input = """
    length 100
    hem 2
    pattern gold
    block babadua 8
    block adwen 12
    block plain 20
    strips gold gold gold gold
    align gold babadua with gold babadua offset 9
    have gold 1000 from 3
    have gold 230 from 21
    """
  expect_marks(input, """
    Cut 4 pieces of 104 cm, including a hem of 2 cm at each end.
    Begin each new band with its first block. Measure marks from their band's beginning.

    Pattern gold, band 1: 1000 cm on hand (line 9). It repeats every 40 cm.
      From    To  Length  Use      Begins
         0   104     104  strip 4  3 cm into babadua (repeat 1, block 1)
       104   107       3  waste
       107   211     104  strip 1  10 cm into plain (repeat 3, block 3)
       211  1000     789  left
      pieces 200 + hems 8 + waste 3 + left 789 = 1000 cm on hand

    Pattern gold, band 2: 230 cm on hand (line 10). It repeats every 40 cm.
      From   To  Length  Use      Begins
         0  104     104  strip 2  1 cm into plain (repeat 1, block 3)
       104  111       7  waste
       111  215     104  strip 3  4 cm into adwen (repeat 4, block 2)
       215  230      15  left
      pieces 200 + hems 8 + waste 7 + left 15 = 230 cm on hand

    In all: pieces 400 + hems 16 + waste 10 + left 804 = 1230 cm on hand + 0 cm woven
    This is the best way to cut.
    """)
}

test "the top holds with a warp, a band on hand and a flaw" {
  input = stole("warp 289\nhave gold 460\nflaw 170 to 185\ntop 3 nkyimkyim")
  expect_marks(input, """
    Cut 5 pieces of 124 cm, including a hem of 2 cm at each end.
    Begin each new band with its first block. Measure marks from their band's beginning.

    Pattern gold, band 1: 460 cm on hand (line 12). It repeats every 30 cm.
      From   To  Length  Use      Begins
         0    8       8  waste
         8  132     124  strip 1  8 cm into babadua (repeat 1, block 1)
       132  188      56  waste
       188  312     124  strip 3  8 cm into babadua (repeat 7, block 1)
       312  460     148  left
      pieces 240 + hems 8 + waste 64 + left 148 = 460 cm on hand

    Pattern gold, band 2: weave 132 cm. It repeats every 30 cm.
      From   To  Length  Use      Begins
         0    8       8  waste
         8  132     124  strip 5  8 cm into babadua (repeat 1, block 1)
      pieces 120 + hems 4 + waste 8 = 132 cm woven

    Pattern green, band 1: weave 147 cm. It repeats every 30 cm.
      From   To  Length  Use      Begins
         0   23      23  waste
        23  147     124  strip 2  13 cm into adwen (repeat 1, block 2)
      pieces 120 + hems 4 + waste 23 = 147 cm woven

    Pattern green, band 2: weave 147 cm. It repeats every 30 cm.
      From   To  Length  Use      Begins
         0   23      23  waste
        23  147     124  strip 4  13 cm into adwen (repeat 1, block 2)
      pieces 120 + hems 4 + waste 23 = 147 cm woven

    In all: pieces 600 + hems 20 + waste 118 + left 148 = 460 cm on hand + 426 cm woven
    This is the best way to cut.
    """)
}

test "a band whose length has five decimal places is enough once it's rounded up" {
  input = five_decimal_places("61.5313")
  expect_marks(input, """
    Cut 1 piece of 60 in.
    Begin each new band with its first block. Measure marks from their band's beginning.

    Pattern gold, band 1: 61.5313 in on hand (line 8). It repeats every 20.0625 in.
          From        To   Length  Use      Begins
             0   1.53125  1.53125  waste
       1.53125  61.53125       60  strip 1  1.53125 in into babadua (repeat 1, block 1)
      61.53125   61.5313  0.00005  left
      pieces 60 + hems 0 + waste 1.53125 + left 0.00005 = 61.5313 in on hand

    In all: pieces 60 + hems 0 + waste 1.53125 + left 0.00005 = 61.5313 in on hand + 0 in woven
    This is the best way to cut.
    """)
}

test "with two of a plan's three bands on hand, she weaves just the third" {
  input = stole("warp 289\nhave green 295\nhave gold 124")
  expect_marks(input, """
    Cut 5 pieces of 124 cm, including a hem of 2 cm at each end.
    Begin each new band with its first block. Measure marks from their band's beginning.

    Pattern gold, band 1: 124 cm on hand (line 13). It repeats every 30 cm.
      From   To  Length  Use      Begins
         0  124     124  strip 1  at babadua (repeat 1, block 1)
      pieces 120 + hems 4 + waste 0 + left 0 = 124 cm on hand

    Pattern gold, band 2: weave 274 cm. It repeats every 30 cm.
      From   To  Length  Use      Begins
         0  124     124  strip 3  at babadua (repeat 1, block 1)
       124  150      26  waste
       150  274     124  strip 5  at babadua (repeat 6, block 1)
      pieces 240 + hems 8 + waste 26 = 274 cm woven

    Pattern green, band 1: 295 cm on hand (line 12). It repeats every 30 cm.
      From   To  Length  Use      Begins
         0   15      15  waste
        15  139     124  strip 2  5 cm into adwen (repeat 1, block 2)
       139  165      26  waste
       165  289     124  strip 4  5 cm into adwen (repeat 6, block 2)
       289  295       6  left
      pieces 240 + hems 8 + waste 41 + left 6 = 295 cm on hand

    In all: pieces 600 + hems 20 + waste 67 + left 6 = 419 cm on hand + 274 cm woven
    This is the best way to cut.
    """)
}

test "a band may come before its pattern, and has its table though it's on no strip" {
  input = """
    have red 80 from 3
    length 60
    pattern red
    block nwatoa 12
    pattern gold
    block babadua 10
    block plain 20
    strips gold
    flaw 10 to 20
    """
  expect_marks(input, """
    Cut 1 piece of 60 cm.
    Begin each new band with its first block. Measure marks from their band's beginning.

    Pattern red, band 1: 80 cm on hand (line 1). It repeats every 12 cm.
      From  To  Length  Use   Begins
         0  80      80  left
      pieces 0 + hems 0 + waste 0 + left 80 = 80 cm on hand

    Pattern gold, band 1: weave 60 cm. It repeats every 30 cm.
      From  To  Length  Use      Begins
         0  60      60  strip 1  at babadua (repeat 1, block 1)
      pieces 60 + hems 0 + waste 0 = 60 cm woven

    In all: pieces 60 + hems 0 + waste 0 + left 80 = 80 cm on hand + 60 cm woven
    This is the best way to cut.
    """)
}
