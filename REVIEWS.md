# Reviews

## 2027-01-08, at ba74f9b

**No bug found.**

### What was tried
All of it ran through the built program. Pages were read back and judged by a separate model, written for this review.
- 29,000 small designs, with and without `top`, `warp`, `have` and `flaw`, against trying every start. Exit codes, marks, Begins, each band's sums, previews and offers all agreed. No plan that was called the best was beaten, though 33 had too many layouts to compare. No change in steps of 0.5 was missed.
- 2,280 designs at the bounds for the best plan, of 6, 23 or 24 strips. Each got the best plan and said so.
- 600 ordinary cloths of up to 24 strips, each with and without `top`. Every page was true, and the slowest took 5.3 s.
- 1,360 conflicts with a `top` line, made by spoiling a workable design, for the two promises of an offer. Each got an offer that gave marks, within 6 s. Another 168, with no known cure, took up to 22 s.
- 10,000 designs with numbers from 0.0001 to 1000000, and single ones with 5,000 strips, 200 bands on hand, 600 blocks in a pattern, or repeats 100,000 times apart. None panicked, and the slowest took 35 s.
- Mistaken `top` lines, keywords and numbers as names, Akan letters, CR LF, a byte-order mark, UTF-16, a design given twice or cut short at every byte, a link, pipes, its own output as input, and a full disk.
- README.md's examples, and the 24 given cases.

### For the owner to decide
These break no promise, but could cost a weaver something.

1. **With three patterns, it often gives up on a conflict that whole centimeters would settle.** An offer is promised only for two. Of 100 such designs, with four to eight blocks in each pattern, it gave up on 17. Here it says "No change was found before the search gave up", yet making the b blocks 11, 8 and 7 in every pattern gives marks. Should the promise cover three patterns?

       length 300
       hem 2
       pattern p0
         block a 4
         block b 10 adjustable 8 to 12
         block a 4
         block b 7 adjustable 5 to 9
         block a 4
         block b 6 adjustable 4 to 8
       pattern p1
         block a 4
         block b 9 adjustable 7 to 11
         block a 4
         block b 8 adjustable 6 to 10
         block a 4
         block b 8 adjustable 6 to 10
       pattern p2
         block a 4
         block b 13 adjustable 11 to 15
         block a 4
         block b 10 adjustable 8 to 12
         block a 4
         block b 5 adjustable 3 to 7
       strips p0 p1 p2
       align p0 a with p1 a
       align p1 a with p2 a

2. **A strip with no alignment can cost needless weaving, even on a cloth of three strips.** This design is told to weave 272 cm, as "the least weaving found". Adding `warp 1000`, which rules nothing out, gives 262 cm. Of 1,000 such cloths, 18 missed the least, by up to 4%. Should small cloths always get the least?

       length 80
       hem 2
       pattern p
         block a 10
         block b 20
       strips p p p
       align 2 a with 3 b
       top 2 a

3. **With over ten block names, the preview may not tell which block is at the top edge.** A block that's cut there has no letter, and there are only ten textures. Take one strip, 110 long, of eleven blocks m1 to m11, each 10 long, with `hem 2`. It begins with `###`, which the legend gives to both m1 and m11. The marks and the Begins column are right. Should a block that's cut at the top be named?
