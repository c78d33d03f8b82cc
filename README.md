# kente

Kente cloth is woven in long, narrow bands, which are cut into pieces and sewn side by side as strips. This command works out where to cut, so that the repeating blocks line up from strip to strip as you intend.

You describe your patterns and how neighboring strips should line up. It prints cutting marks, in the order that saves weaving, and a preview of the cloth. If the alignments can't all hold, it prints the ones that conflict, and looks for a change of block length that settles them.

## Planning a cloth

Build the command, and give it a design file. Run these lines from the project's folder:

    stet build
    tmp/main examples/stole.kente

Apart from a comment, that file says:

    unit cm
    length 120
    hem 2

    pattern gold
      block babadua 10
      block nkyimkyim 20

    pattern green
      block babadua 10
      block adwen 20 adjustable 18 to 24

    strips gold green gold green gold

    align gold babadua middle with green adwen middle

Unless you give your warp or bands that you already have, you weave each pattern as one long band. You get the marks for each band, and then the preview. This excerpt is the top of the page, and leaves out the rest of the preview and its legend:

    Cut 5 pieces of 124 cm, including a hem of 2 cm at each end.
    Begin each pattern with its first block, and measure the marks from there.

    Pattern gold: weave 424 cm. It repeats every 30 cm.
      From   To  Length  Use      Begins
         0  124     124  strip 1  at babadua (repeat 1, block 1)
       124  150      26  waste
       150  274     124  strip 3  at babadua (repeat 6, block 1)
       274  300      26  waste
       300  424     124  strip 5  at babadua (repeat 11, block 1)
      pieces 360 + hems 12 + waste 52 = 424 cm woven

    Pattern green: weave 289 cm. It repeats every 30 cm.
      From   To  Length  Use      Begins
         0   15      15  waste
        15  139     124  strip 2  5 cm into adwen (repeat 1, block 2)
       139  165      26  waste
       165  289     124  strip 4  5 cm into adwen (repeat 6, block 2)
      pieces 240 + hems 8 + waste 41 = 289 cm woven

    In all: pieces 600 + hems 20 + waste 93 = 713 cm woven
    No other way to cut needs less weaving.

    The finished cloth, in cm from the top. A letter marks where a block begins.
           1   2   3   4   5
        0 ### === ### === ###
          ### === ### === ###
        8 .B. === .B. === .B.
          ... === ... === ...
       13 ... #A# ... #A# ...
          ... ### ... ### ...
          ... ### ... ### ...
       23 ... =C= ... =C= ...
          ... === ... === ...

Cut at the `From` and `To` marks, and sew each piece with its `From` end at the top. The `Begins` column lets you find a mark by counting blocks.

The preview has a column for each strip, and its legend names the block for each letter. There are ten textures. When the legend has more names than that, a block that's cut by the top edge shows its letter in lower case on the first row, as in `#a#`. The preview stops after 10,000 rows of blocks, or fewer on a cloth of over 100 strips, and then says how much it drew.

Give `-` in place of a file to read standard input. The command exits with 0 for a plan, 1 for a conflict, 2 for a design that can't be read or is refused, and 3 if output was lost, or 141 if it was piped to a program that stopped reading. It never writes to your file.

## Writing a design

A design is a text file made of these lines.

| Line | Meaning |
|-|-|
| `unit in` | The name of your unit. It's cm if you leave this out. |
| `length 180` | The length of the finished cloth. |
| `hem 2` | What each piece needs extra at each end. It's 0 if you leave this out. |
| `pattern NAME` | Begins a repeating sequence of the `block` lines below it. |
| `block NAME 10` | The next block. A name may come more than once. |
| `block NAME 10 adjustable 8 to 12` | A block whose length may be changed to settle a conflict. |
| `strips NAME NAME ...` | Each strip's pattern, from left to right. Another such line adds more strips. |
| `align 1 A with 2 B` | Every block A on strip 1 starts level with some block B on strip 2, its neighbor. |
| `align 1 A middle with 2 B end` | The same for other points: `start`, `middle` or `end`. |
| `align 1 A with 2 B offset 5` | B is 5 further down the cloth, or further up if the offset is negative. |
| `align gold A with green B` | The same wherever a gold strip is beside a green one, on either side. |
| `align gold A with gold B` | The same for each gold strip with a gold one on its right, as for checks or stairs. |
| `top 1 A` | On strip 1, a block A starts exactly at the top edge of the finished cloth. |
| `top 1 A middle` | The same for other points: `start`, `middle` or `end`. |
| `warp 1500` | No new band is longer than this. There's no limit if you leave this out. |
| `have gold 600` | A band of gold that you already have, 600 long. You may have several, of any pattern. |
| `have gold 600 from 12` | The same for a band that begins 12 into gold's repeat. That has to be at least 0, and less than the repeat. |
| `flaw 200 to 210` | A bad stretch within the band of the nearest `have` above, measured from that band's beginning. Flaws may overlap. |

Names are single words, and capitals don't matter. Numbers go up to 1000000, with up to four decimal places, and nothing is rounded. `#` begins a comment. NOTES.md has the finer rules.

## When alignments conflict

To see a conflict, make the stole's nkyimkyim longer:

    sed 's/nkyimkyim 20/nkyimkyim 22/' examples/stole.kente | tmp/main -

That prints:

    This alignment can't hold along the whole cloth:
      line 16: the middle of every babadua on strip 1 is level with the middle of some adwen on strip 2
      Pattern gold repeats every 32 cm, but green every 30 cm.
      The same goes for strips 2-3, 3-4, 4-5.

    To make every alignment hold, change:
      line 12: adwen in pattern green, from 20 to 22 cm
    You would then weave 648 cm. Edit the design and run it again for the cutting marks.

A change is only offered, and you get no cutting marks until you make it. It alters only blocks that you marked adjustable, within their ranges. A pattern with a `have` line can't change, so its blocks count as not adjustable. A pattern that's on no strip has no part in the search. Lengths that would be refused, for their repeats or for making your warp too short, don't settle a conflict. "You would then weave" counts only new bands.

The search usually takes a few seconds at most. Where no offer is promised below, it may give up, typically after 10 to 30 seconds, and says so.

## How your cloth begins

The top of the cloth falls wherever gives the best plan, which may be partway through a block. To choose it yourself, add one `top` line anywhere in the design:

    { cat examples/stole.kente; echo 'top 1 babadua'; } | tmp/main -

This excerpt shows how the first table then begins:

    Pattern gold: weave 452 cm. It repeats every 30 cm.
      From   To  Length  Use      Begins
         0   28      28  waste
        28  152     124  strip 1  18 cm into nkyimkyim (repeat 1, block 2)

The hem lies above the top edge, so this piece begins 2 cm before its babadua. A new band still begins with its pattern's first block, even if that wastes most of a repeat.

Give the strip by its number. If its pattern has several blocks of that name, you get whichever gives the best plan. What the page says about the least weaving or the best way to cut then compares only plans that begin as you asked.

If your alignments can hold, but not on a cloth that begins that way, you get a conflict that names the `top` line with them.

## Your warp and your bands

With a `warp` or a `have` line, each band gets its own table, numbered within its pattern: first those on hand, as you typed them, and then new ones, longest first.

    { cat examples/stole.kente; printf 'warp 289\nhave gold 460\nflaw 170 to 185\n'; } | tmp/main -

This excerpt is the table for the band on hand:

    Pattern gold, band 1: 460 cm on hand (line 18). It repeats every 30 cm.
      From   To  Length  Use      Begins
         0    5       5  waste
         5  129     124  strip 1  5 cm into babadua (repeat 1, block 1)
       129  185      56  waste
       185  309     124  strip 3  5 cm into babadua (repeat 7, block 1)
       309  335      26  waste
       335  459     124  strip 5  5 cm into babadua (repeat 12, block 1)
       459  460       1  left
      pieces 360 + hems 12 + waste 87 + left 1 = 460 cm on hand

Marks are measured from their band's beginning, and the repeat in which it begins is repeat 1. A piece, with its hems, may touch a flaw but never overlaps it. What follows the last cut is `left`, and whatever is skipped before it is waste, flawed or not.

A new band begins with its pattern's first block and ends at its last cut. The warp has to be at least as long as a piece with its hems, plus the longest repeat on any strip.

The best plan has the fewest new bands in all, then the least weaving, and then uses the least on hand, counting each band up to its last cut. Planning takes a few seconds for an ordinary cloth of 24 strips, and your plan is never worse than it would be without your `have` lines.

You can weave a plan's bands and then type them in. Take any design with no `have` line, and add some or all of its plan's bands as `have` lines, in any order, each that long or longer, with no `from` or flaw. Your new plan is no worse, in new bands and then in weaving, than weaving the remaining ones. So with all of them you weave nothing more. If a band's length has five decimal places, round it up to four.

## What you're promised

Some designs have too many possibilities to try them all. Within the bounds below you always get the answer that's described, with or without a `top` line, and however slow your machine is. A pattern that's on no strip doesn't count toward the bounds for an offer.

### The least weaving

With no `warp` or `have` line, you always get the least weaving, and are told "No other way to cut needs less weaving", for a design with:
- up to six strips;
- each pair of neighbors either not aligned at all, or fixed in just one way, so that where either begins in its repeat settles where the other does.

Many other designs get it too. For the rest you're told "This is the least weaving found. Not every choice of starting points was tried."

### The best plan

With a `warp` or a `have` line, you always get the best plan, and are told "This is the best way to cut", for a design with:
- alignments that fix each strip against its neighbor in just one way, so that where either begins in its repeat settles where the other does;
- up to five `have` lines and ten flaws;
- up to six strips, or up to 24 whose pieces begin at no more than two places in each pattern's repeat, as in checks.

Many other designs get it too. For the rest you're told "This is the best way found. Not every way was tried."

### An offer for two patterns

If a change in steps of 0.5, altering no block by more than 4, settles your conflict, you're offered one, at least for every design with:
- two patterns of up to eight blocks each, on up to 24 alternating strips, and one `align` line that names both patterns;
- up to four adjustable blocks in each pattern, with ranges of any width;
- only multiples of 0.5, repeats up to 100, and a cloth up to 400 long.

### An offer for three patterns

The same goes for three patterns, on up to 24 strips in any order, with:
- two `align` lines, which name patterns and join one pattern to each of the others;
- ranges up to 4 wide, and no name on more than four blocks of a pattern;
- a cloth at least five times the longest repeat that the ranges allow, and no offset longer than that repeat;
- the same bounds as for two on blocks, adjustable blocks, multiples of 0.5, repeats and length.

### An offer for one block

If giving one block any length that you could type is enough, you're offered a change, however finely you measured. That holds at least for up to 24 strips, with patterns of up to eight blocks, each between 1 and 100 long, and ranges whose widths total at most 100.

## How sure it is

The proofs cover each run that ends with an answer. It isn't proved that every run does. `stet prove` checks the proofs, and `stet test --scripts` runs the tests.

### Proved

- Pieces, hems, waste and what's left add up to exactly the length on hand and the length woven, for each band and in all. Every piece has its full length, and none overlaps another.
- The From, To and Length in a band's table are exactly those of its cuts, and each cut has one row, which names its strip. The rows run from 0 to the length that you're told to weave, or to the end of a band on hand, with no gap or overlap.
- Counting repeats and blocks as the Begins column says brings you to that row's mark.
- The page has the table of every band, and is printed whole unless the exit code says otherwise.
- The blocks that are worked out for the preview are those that really lie there, from the top of the cloth to where the preview stops.
- An offered change never reorders your blocks.
- No design is accepted, and no change is offered, if the warp would be too short, or if the repeat that an `align` line names first would be over 100,000 times the other.

### Checked on every run

The program stops and prints no answer if one of these is wrong. It's proved that no plan or offer skips these checks. Except for the one on your bands, flaws and warp, the checks are also proved to let no fault through.

- Every alignment holds along the whole cloth, at the cutting marks, though near an end the block that's met may lie beyond the edge. At least once, both of the blocks that meet are in view: half of each is on the cloth, or it fills half of the cloth.
- The cloth begins as your `top` line says: on that strip, the point that you named is exactly at the top edge, with the hem above it.
- Each strip has exactly one piece, from its own pattern, and at the mark where its alignments were checked.
- The plan has each of your bands once, as you described it. No piece overlaps a flaw or runs off its band, and no new band is longer than your warp.
- An offered change alters only adjustable blocks, within their ranges, and none in a pattern that you have on hand. It gives a plan that passes the checks above.

### Only tested

The tests compare the program with a slow model that tries everything on small designs. They also type in generated designs, and read back what's printed.

- Your design is read as it was typed, including which strips each `align` line covers. It's accepted if it's within the limits on the warp and the repeats.
- The check on your bands, flaws and warp lets no fault through.
- Cutting by the page gives the cloth that you asked for. The lines that give the sums are right, and so are each table's columns and headings, the order and numbering of the bands, and the line above a band on hand.
- The preview is drawn to show that cloth, with no doubt about which block each strip begins with. How tall it draws a block is tried on one design.
- A conflict is reported only if there's no way to cut that begins as you asked, and names no alignment or `top` line needlessly. Designs of up to 12 strips that are known to be workable are tried too.
- No other order of the same pieces wastes less, and "No other way to cut needs less weaving" is true when it's printed, and is printed within the bounds above.
- "This is the best way to cut" is true when it's printed, and is printed within the bounds above. The second is also tried at those bounds.
- With a `top` line, both of those sentences are true of the plans that begin as you asked.
- A change is found if there is one, unless the output says that the search gave up, and each part of it is needed. The test that tries every length that can be typed has just one adjustable block. The three promises of an offer are also tried on full-size designs that are known to have a change.
- A conflict's lines say what you asked for, making the change as it's printed settles it, and a refusal says what's wrong.
- A plan is never worse than without its `have` lines, and once some of a plan's bands are on hand, it's no worse than weaving the rest. These are tried by planning generated designs both ways.
