# kente

Works out where to cut long woven strips so that their repeating blocks line up when the pieces are sewn side by side. It prints cutting marks, in the order that saves weaving, and a preview of the cloth. If the alignments can't all hold, it prints the ones that conflict and a change of block length that settles them.

Build it with `stet build`, which writes `tmp/main`. Give it a design file, or `-` for standard input:

    tmp/main examples/stole.kente

That file says:

    unit cm
    length 120
    hem 2

    pattern gold
      block babadua 10
      block nkyimkyim 20

    pattern green
      block babadua 10
      block adwen 20 adjustable 18 to 24

    strips gold green gold green gold

    align gold babadua middle with green adwen middle

You weave each pattern as one long band, and get marks for each, and then the preview:

    Pattern green: weave 289 cm. It repeats every 30 cm.
      From   To  Length  Use      Begins
         0   15      15  waste
        15  139     124  strip 2  5 cm into adwen (repeat 1, block 2)
       139  165      26  waste
       165  289     124  strip 4  5 cm into adwen (repeat 6, block 2)
      pieces 240 + hems 8 + waste 41 = 289 cm woven

           1   2   3   4   5
        0 ### === ### === ###
          ### === ### === ###
        8 .B. === .B. === .B.
          ... === ... === ...
       13 ... #A# ... #A# ...

Sew each piece with its `From` end at the top. To see a conflict, make nkyimkyim longer:

    sed 's/nkyimkyim 20/nkyimkyim 22/' examples/stole.kente | tmp/main -

    This alignment can't hold along the whole cloth:
      line 16: the middle of every babadua on strip 1 is level with the middle of some adwen on strip 2
      Pattern gold repeats every 32 cm, but green every 30 cm.
      The same goes for strips 2-3, 3-4, 4-5.

    To make every alignment hold, change:
      line 12: adwen in pattern green, from 20 to 22 cm

It exits with 0 for a plan, 1 for a conflict, 2 for a design that can't be read or is refused, and 3 if output was lost, or 141 if it was piped to a program that stopped reading. It never writes to your file.

## Writing a design

| Line | Meaning |
|-|-|
| `unit in` | The name of your unit. It's cm if you leave this out. |
| `length 180` | The length of the finished cloth. |
| `hem 2` | What each piece needs extra at each end. It's 0 if you leave this out. |
| `pattern NAME` | Begins a repeating sequence of the `block` lines below it. |
| `block NAME 10` | The next block. A name may come more than once. |
| `block NAME 10 adjustable 8 to 12` | A block whose length may be changed to settle a conflict. |
| `strips NAME NAME ...` | Each strip's pattern, from left to right. Another such line adds more strips. |
| `align 1 A with 2 B` | Every block A on strip 1 starts level with some block B on strip 2, its neighbor. |
| `align 1 A middle with 2 B end` | The same for other points: `start`, `middle` or `end`. |
| `align 1 A with 2 B offset 5` | B is 5 further down the cloth, or further up if the offset is negative. |
| `align gold A with green B` | The same wherever a gold strip is beside a green one, on either side. |
| `align gold A with gold B` | The same for each gold strip with a gold one on its right, as for checks or stairs. |

Names are single words, and capitals don't matter. Numbers go up to 1000000, with up to four decimal places, and nothing is rounded. `#` begins a comment. NOTES.md has the finer rules.

The preview stops after 10,000 rows of blocks, or fewer on a cloth of over 100 strips, and then says how much it drew.

A design is refused if the repeat on the side that an `align` line names first is more than 100,000 times the repeat on its other side. That goes by the lengths as typed, whatever their ranges.

## When a change is offered

If a change in steps of 0.5 settles your conflict, you're offered one, at least for every design with:
- two patterns of up to eight blocks each, on up to 24 alternating strips, and one `align` line that names both patterns;
- up to four adjustable blocks in each pattern, with ranges up to 4 wide;
- only multiples of 0.5, repeats up to 100, and a cloth up to 400 long.

If giving one block any length that you could type is enough, you're offered a change, however finely you measured. That holds at least for up to 24 strips, with patterns of up to eight blocks, each between 1 and 100 long, and ranges whose widths total at most 100.

Neither promise depends on how fast your machine is. The search usually takes a few seconds at most. Where neither applies it may give up, typically after 10 to 30 seconds, and says so.

## How sure it is

The proofs cover each run that ends with an answer. It isn't proved that every run does. They begin with the design as it was read.

**Proved:**
- Pieces, hems and waste add up to exactly the length woven, for each pattern and in all. Every piece has its full length, and none overlaps another. The printed lines that give these sums are only tested.
- The From, To and Length in a pattern's table are exactly those of its cuts, and each cut has one row, which names its strip. The rows run from 0 to the length that you're told to weave, with no gap or overlap.
- Counting repeats and blocks as the Begins column says brings you to that row's mark.
- The page has the table of every pattern that's cut, and is printed whole unless the exit code says otherwise. Setting a table's cells in columns, under their headings, is only tested.
- The preview is drawn from rows that have the blocks that really lie there, from the top of the cloth to its bottom or the limit on rows. Turning those into letters, levels and a legend is only tested.
- Applying an offered change keeps your blocks in their order, and alters only adjustable ones, within their ranges.
- No design is accepted, and no change is offered, with a repeat that's over the limit of 100,000 times. That a design within the limit is accepted, and what a refusal says, are only tested.

**Checked on every run**, so that the program stops and prints no answer if one is wrong:
- Every alignment holds along the whole cloth, at the cutting marks, and at least once both of the blocks that meet are in view: half of each is on the cloth, or it fills half of the cloth. It's proved that no plan skips this check, and that the check accepts exactly that.
- Each strip has exactly one piece, from its own pattern, and at the mark where its alignments were checked. It's proved that no plan skips this check either.
- An offered change names only adjustable blocks, within their ranges, and gives a plan that passes both checks above. It's proved that no offer skips making that plan.

**Only tested**, against a slow model that tries everything on small designs:
- A conflict is reported only if there's no way to cut, and names no alignment needlessly. Designs of up to 12 strips that are known to be workable are tried too.
- No other order of the same pieces wastes less, and "No other way to cut needs less weaving" is true when it's printed.
- A change is found if there is one, unless the output says that the search gave up, and each part of it is needed. The test that tries every length that can be typed has just one adjustable block. The two promises under "When a change is offered" are also tried on full-size designs that are known to have a change.

**Only tested**, by typing generated designs and reading back what's printed:
- The design is read as it was typed.
- Cutting by the page gives the cloth that was asked for, its sums are right, and the preview shows that cloth. How tall the preview draws a block is tried on one design.
- A conflict's lines say what was asked for, and making the change as it's printed settles it.
