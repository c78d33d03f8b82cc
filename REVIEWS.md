# Reviews

## 2027-01-08, at ba74f9b

**No bug found.**

### What was tried
All of it ran through the built program. Pages were read back and judged by a separate model, written for this review.
- 29,000 small designs, with and without `top`, `warp`, `have` and `flaw`, against trying every start. Exit codes, marks, Begins, each band's sums, previews and offers all agreed. No plan that was called the best was beaten, though 33 had too many layouts to compare. No change in steps of 0.5 was missed.
- 2,280 designs at the bounds for the best plan, of 6, 23 or 24 strips. Each got the best plan and said so.
- 600 ordinary cloths of up to 24 strips, each with and without `top`. Every page was true, and the slowest took 5.3 s.
- 1,360 conflicts with a `top` line, made by spoiling a workable design, for the two promises of an offer. Each got an offer that gave marks, within 6 s. Another 168, with no known cure, took up to 22 s.
- 10,000 designs with numbers from 0.0001 to 1000000, and single ones with 5,000 strips, 200 bands on hand, 600 blocks in a pattern, or repeats 100,000 times apart. None panicked, and the slowest took 35 s.
- Mistaken `top` lines, keywords and numbers as names, Akan letters, CR LF, a byte-order mark, UTF-16, a design given twice or cut short at every byte, a link, pipes, its own output as input, and a full disk.
- README.md's examples, and the 24 given cases.

### For the owner to decide
These break no promise, but could cost a weaver something.

1. **With three patterns, it often gives up on a conflict that whole centimeters would settle.** An offer is promised only for two. Of 100 such designs, with four to eight blocks in each pattern, it gave up on 17. Here it says "No change was found before the search gave up", yet making the b blocks 11, 8 and 7 in every pattern gives marks. Should the promise cover three patterns?

       length 300
       hem 2
       pattern p0
         block a 4
         block b 10 adjustable 8 to 12
         block a 4
         block b 7 adjustable 5 to 9
         block a 4
         block b 6 adjustable 4 to 8
       pattern p1
         block a 4
         block b 9 adjustable 7 to 11
         block a 4
         block b 8 adjustable 6 to 10
         block a 4
         block b 8 adjustable 6 to 10
       pattern p2
         block a 4
         block b 13 adjustable 11 to 15
         block a 4
         block b 10 adjustable 8 to 12
         block a 4
         block b 5 adjustable 3 to 7
       strips p0 p1 p2
       align p0 a with p1 a
       align p1 a with p2 a

2. **A strip with no alignment can cost needless weaving, even on a cloth of three strips.** This design is told to weave 272 cm, as "the least weaving found". Adding `warp 1000`, which rules nothing out, gives 262 cm. Of 1,000 such cloths, 18 missed the least, by up to 4%. Should small cloths always get the least?

       length 80
       hem 2
       pattern p
         block a 10
         block b 20
       strips p p p
       align 2 a with 3 b
       top 2 a

3. **With over ten block names, the preview may not tell which block is at the top edge.** A block that's cut there has no letter, and there are only ten textures. Take one strip, 110 long, of eleven blocks m1 to m11, each 10 long, with `hem 2`. It begins with `###`, which the legend gives to both m1 and m11. The marks and the Begins column are right. Should a block that's cut at the top be named?

## 2027-01-08, at 12746e7

**No bug found.** This review looked where the one above didn't.

### What was tried
All of it ran through the built program.
- 30,000 small designs, some with hems many repeats long, against a separate model. Each of the 21,206 conflict pages named only real conflicts, with no needless line, and the alignments that it didn't name could all hold. Mirroring the cloth, and shuffling and doubling its `align` lines, changed no exit code and beat no best plan.
- "The same answer as today": 18,003 of those designs against a build from before `top`, and 8,808 against one from before `warp`. Every byte agreed.
- 4,076 conflicts made by changing one to three blocks of a workable design, with several `align` lines, four decimal places, `top`, and warps with no room to spare. Each got an offer that gave marks, and "You would then weave" was right.
- 732 cloths of up to 24 strips, each planned again with a `top` line, another warp or fewer bands. No plan that was called the best was beaten, and none was worse than without its `have` lines.
- 936 designs for speed: a pattern for each strip, repeats longer than the cloth, fine stripes, sixteenths of an inch, and ranges down to 0.0001. None panicked or took over 25 s.
- Weaving a plan and then typing its bands in as `have` lines, and leaving an unused pattern in the file. See below.
- A pattern aligned with a numbered strip, a no-break space, CR line ends, `1,500`, `1.5e3`, a folder, and a closed standard input.

### For the owner to decide
Both are outside README.md's bounds, and the page admits that its search fell short. But a weaver could easily meet either.

1. **She weaves just what she's told to, types it in as on hand, and is told to weave another band.** This design gets one band of 3315 cm. Add `have p 3315`, and the same marks would still do, with nothing to weave. Instead it cuts 17 pieces from that band, leaves 168 cm, and asks for a new band of 184 cm, as "the best way found".

       length 180
       hem 2
       pattern p
         block a 8
         block b 13
       strips p p p p p p p p p p p p p p p p p p
       align p a with p a offset 8

   That happened to 32 of 188 stair cloths of 12 to 24 strips, with and without a warp, and to 10 of 600 cloths of mixed kinds. In 18 of the 32, an extra centimeter on each band didn't help. Should the bands of a printed plan always be found to be enough?

2. **A pattern that's on no strip can take away an offer.** This design is offered five changes, all in whole centimeters. Add `pattern spare` with `block x 10.1`, and it says "No change was found before the search gave up", though the same five changes still give marks.

       length 150
       pattern p
         block a 4
         block b 10 adjustable 8 to 12
         block a 4
         block b 7 adjustable 5 to 9
         block a 4
         block b 6 adjustable 4 to 8
       pattern q
         block a 4
         block b 13 adjustable 11 to 15
         block a 4
         block b 10 adjustable 8 to 12
         block a 4
         block b 5 adjustable 3 to 7
       strips p q
       align p a with q a

   Those two lines took the offer from 77 of 145 conflicts, and from cases 1 and 2 of the ticket "Offer the changes that it misses". The cloth is within the bounds for an offer, but the file isn't. Should the bounds count only the patterns on the cloth?

   Widening `11 to 15` to `11 to 16`, with no spare pattern, loses the offer too. She's then advised to "Try wider ranges on fewer blocks". Should allowing more ever cost her an offer?
