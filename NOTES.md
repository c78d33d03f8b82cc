# Notes

## Open questions
- Should `have` accept a fifth decimal place? The middle of a finely measured block can make a band 123.03125 long. Typed as printed, that's refused like any number with five places, so for rule 14 she has to round it up.

## What must always hold
1. Every alignment that I asked for holds from the top of the cloth to the bottom, at the printed marks, whichever bands the pieces come from, and never by leaving either of its blocks off the cloth.
2. On each band and in all, pieces, hems, waste and what's left add up to exactly what I had and what I weave.
3. Each strip of my cloth gets one piece, of the full length and the right pattern, and no two pieces overlap.
4. My motifs are never reordered.
5. A block's length changes only if I marked it adjustable and have no band of its pattern, and only within the range that I gave.
6. I'm told of a conflict only if there really is no way to cut that begins as I asked, and when I type in a change that I'm offered, I get cutting marks, and never a refusal or another conflict.
7. The page that I cut by is true: its marks, its Begins column and its preview are those of the plan.
8. Within the bounds that README.md gives, if a change settles my conflict, I'm offered one, with or without a `top` line.
9. No piece overlaps a flaw or runs off its band, and no new band is longer than my warp.
10. "This is the best way to cut" is true when it's printed, and it's always printed for a design with a `warp` or `have` line that's within README.md's bounds.
11. My plan is never worse than it would be without my `have` lines.
12. Whenever I'm given cutting marks, the cloth that I sew from them begins exactly as my `top` line says.
13. When I'm told that no way to cut is better, none that begins as I asked is.
14. If I weave the bands that a design with no `have` line asks for, and type them in, I'm told to weave nothing more. If I weave only some, my plan is no worse, in new bands and then in weaving, than weaving the rest. They may be longer, and in any order.
15. Within README.md's bounds for the least weaving, I get it and am told so, with or without a `top` line.
16. The preview always tells me which block lies at the top of each strip.

## Other rules
- An alignment goes one way. "A with B" means that every A meets a B, and there may be other Bs between them. To have both ways, she writes both.
- An alignment covers every A that shows on the finished cloth, even in part, but none that's wholly inside a hem. Near an end, the B that it meets may lie beyond the cut.
- An alignment can't be met by leaving a block off the cloth: at least one A, and the B that it meets, have to be *in view*. A block is in view if half of it is on the cloth, or it fills half of the cloth. So a lone meeting may be cut in half at the cloth's edge, and an offset that's too long for the cloth is a conflict.
- A new band begins with the first block that she entered, and stops at its last cut. What comes before the first cut is waste. Loom waste and shrinkage aren't counted.
- Without a `top` line, the top of the cloth falls wherever gives the best plan, which may be partway through a block.
- The block that a `top` line names needn't be in view. With `end`, all of it lies above the finished cloth.
- If the alignments can hold, but not on a cloth that begins as she asked, that's a conflict and not a refusal. The `top` line is named only in conflicts that it has a part in, which come after those among the alignments alone.
- A strip that could begin at either of two places against its neighbor, as when its repeat is twice as long, counts as two ways. That's outside the bounds for the best plan, but every way is still tried if that's affordable.
- Pieces are never turned upside down, since that would reverse the motifs.
- Outside README.md's bounds, if the starting points can be chosen in very many ways, or some neighbors have no alignment, not all choices are tried. The output then says that the weaving is the least found, or the way the best found.
- The search for a plan is limited by a count of its work, and not by a clock, so a design gets the same plan on every machine.
- Tables come in the order of the `pattern` lines. A band on hand has its table, and counts in "In all", even if no strip has its pattern.
- A `have` line may come before its pattern, and other lines may come between it and its flaws.
- An adjustable block is changed only to settle a conflict, and never just to save weaving. A change is only offered, with no cutting marks until she makes it.
- Lengths that would be refused, for their repeats or for making the warp too short, don't count as a change that settles a conflict.
- The ranges of a pattern that's already woven are ignored altogether, even in choosing the steps below. Such patterns are named in the order of their `pattern` lines, whether or not they have a part in the conflict.
- A pattern that's on no strip has no part in the search for a change, or in its steps. If only such a pattern has an adjustable block, she's told that no change settles the conflict, and not that no block is adjustable.
- Each `block` line is adjusted separately, even if another has the same name.
- New lengths are first tried in steps of the largest length that divides 0.5 and every block length, range end and offset. So a range that ends in 12.1 gives steps of 0.1. If no change in those steps works, they're halved for as long as four decimal places allow, and last of all they're 0.0001.
- If changing one block is enough in the steps that are being tried, the smallest such change is offered. Otherwise several blocks change, and each of those changes is needed, but they may not be the fewest.
- After 200,000 combinations of lengths in one size of step, or 10 seconds, the search makes one attempt to solve for them all at once, which gets 10 seconds too. So a slower machine may offer a different change or, outside README.md's bounds, give up sooner.
- If that attempt fails, and the design is two small patterns with narrow ranges that are aligned in just one way, every combination is tried, with no limit on time.
- Once the search has given up on several blocks, it tries the finer steps for one block only. Unless it has ruled them out, it then tries steps of 0.5, up to 4 from each length, on designs like those in README.md's bounds, with no limit on time. If that fails, it says that there may still be a change, and names the finest step that it ruled out.
- Trying one block has no limit on time within README.md's bounds, and gets 2 seconds for each size of step outside them, where running out of time can mean that a larger change is offered. If only one block is adjustable and all its lengths were ruled out, she's told that no change settles the conflict.
- The preview has a row for each level at which a block begins, up to 10,000 of them, or 1,000,000 divided by the number of strips if that's fewer. It then says how much of the cloth it drew. The marks are always printed in full.
- The preview's heading explains small letters only if it has one. It says "inches" for `unit in`, in any capitals, and everywhere else the unit is printed as typed.
- A block's name is printed as it's first spelled in the file.
