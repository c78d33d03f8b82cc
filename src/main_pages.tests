// The pages of designs that weave each pattern as one band, word for word.
import ./main { expect_marks }
import ./samples { stole }

test "a strip that needn't line up is cut between two that must" {
  input = "length 41\nhem 2\npattern p\nblock a 6\nblock b 10\nstrips p p p\nalign 2 a with 3 b\n"
  expect_marks(input, """
    Cut 3 pieces of 45 cm, including a hem of 2 cm at each end.
    Begin each pattern with its first block, and measure the marks from there.

    Pattern p: weave 135 cm. It repeats every 16 cm.
      From   To  Length  Use      Begins
         0   45      45  strip 3  at a (repeat 1, block 1)
        45   90      45  strip 1  7 cm into b (repeat 3, block 2)
        90  135      45  strip 2  4 cm into b (repeat 6, block 2)
      pieces 123 + hems 12 + waste 0 = 135 cm woven

    In all: pieces 123 + hems 12 + waste 0 = 135 cm woven
    No other way to cut needs less weaving.
    """)
}

test "the stole begins on a whole block, though that wastes most of a repeat" {
  input = stole("top 1 babadua")
  expect_marks(input, """
    Cut 5 pieces of 124 cm, including a hem of 2 cm at each end.
    Begin each pattern with its first block, and measure the marks from there.

    Pattern gold: weave 452 cm. It repeats every 30 cm.
      From   To  Length  Use      Begins
         0   28      28  waste
        28  152     124  strip 1  18 cm into nkyimkyim (repeat 1, block 2)
       152  178      26  waste
       178  302     124  strip 3  18 cm into nkyimkyim (repeat 6, block 2)
       302  328      26  waste
       328  452     124  strip 5  18 cm into nkyimkyim (repeat 11, block 2)
      pieces 360 + hems 12 + waste 80 = 452 cm woven

    Pattern green: weave 287 cm. It repeats every 30 cm.
      From   To  Length  Use      Begins
         0   13      13  waste
        13  137     124  strip 2  3 cm into adwen (repeat 1, block 2)
       137  163      26  waste
       163  287     124  strip 4  3 cm into adwen (repeat 6, block 2)
      pieces 240 + hems 8 + waste 39 = 287 cm woven

    In all: pieces 600 + hems 20 + waste 119 = 739 cm woven
    No other way to cut needs less weaving.
    """)
}

test "the top may come first, and name the middle of a block on any strip" {
  input = "TOP 4 Adwen middle\n{stole("")}"
  expect_marks(input, """
    Cut 5 pieces of 124 cm, including a hem of 2 cm at each end.
    Begin each pattern with its first block, and measure the marks from there.

    Pattern gold: weave 427 cm. It repeats every 30 cm.
      From   To  Length  Use      Begins
         0    3       3  waste
         3  127     124  strip 1  3 cm into babadua (repeat 1, block 1)
       127  153      26  waste
       153  277     124  strip 3  3 cm into babadua (repeat 6, block 1)
       277  303      26  waste
       303  427     124  strip 5  3 cm into babadua (repeat 11, block 1)
      pieces 360 + hems 12 + waste 55 = 427 cm woven

    Pattern green: weave 292 cm. It repeats every 30 cm.
      From   To  Length  Use      Begins
         0   18      18  waste
        18  142     124  strip 2  8 cm into adwen (repeat 1, block 2)
       142  168      26  waste
       168  292     124  strip 4  8 cm into adwen (repeat 6, block 2)
      pieces 240 + hems 8 + waste 44 = 292 cm woven

    In all: pieces 600 + hems 20 + waste 99 = 719 cm woven
    No other way to cut needs less weaving.
    """)
}

test "of two blocks with the top's name, the one that saves weaving is taken" {
  input = """
    length 100
    hem 2
    pattern red
    block babadua 6
    block adwen 10
    block babadua 6
    block plain 18
    strips red red red
    align red adwen middle with red plain middle
    top 1 babadua
    """
  expect_marks(input, """
    Cut 3 pieces of 104 cm, including a hem of 2 cm at each end.
    Begin each pattern with its first block, and measure the marks from there.

    Pattern red: weave 378 cm. It repeats every 40 cm.
      From   To  Length  Use      Begins
         0   14      14  waste
        14  118     104  strip 1  8 cm into adwen (repeat 1, block 2)
       118  134      16  waste
       134  238     104  strip 3  8 cm into adwen (repeat 4, block 2)
       238  274      36  waste
       274  378     104  strip 2  12 cm into plain (repeat 7, block 4)
      pieces 300 + hems 12 + waste 66 = 378 cm woven

    In all: pieces 300 + hems 12 + waste 66 = 378 cm woven
    No other way to cut needs less weaving.
    """)
}

test "the cloth may begin where a block ends" {
  input = """
    length 60
    pattern gold
    block babadua 10
    block nkyimkyim 20
    strips gold
    top 1 babadua end
    """
  expect_marks(input, """
    Cut 1 piece of 60 cm.
    Begin each pattern with its first block, and measure the marks from there.

    Pattern gold: weave 70 cm. It repeats every 30 cm.
      From  To  Length  Use      Begins
         0  10      10  waste
        10  70      60  strip 1  at nkyimkyim (repeat 1, block 2)
      pieces 60 + hems 0 + waste 10 = 70 cm woven

    In all: pieces 60 + hems 0 + waste 10 = 70 cm woven
    No other way to cut needs less weaving.
    """)
}
