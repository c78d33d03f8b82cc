# Notes

## What must always hold
1. Every alignment that I asked for holds from the top of the cloth to the bottom, at the printed marks, whichever bands the pieces come from, and never by leaving either of its blocks off the cloth.
2. Whenever I'm given cutting marks, the cloth that I sew from them begins exactly as my `top` line says.
3. On each band and in all, pieces, hems, waste and what's left add up to exactly what I had and what I weave.
4. Each strip of my cloth gets one piece, of the full length and the right pattern. No piece overlaps another or a flaw, or runs off its band, and no new band is longer than my warp.
5. My motifs are never reordered.
6. A block's length changes only if I marked it adjustable and have no band of its pattern, and only within the range that I gave.
7. The page that I cut by is true: its marks, its Begins column and its preview are those of the plan, and the preview always tells me which block lies at the top of each strip.
8. I'm told of a conflict only if there really is no way to cut that begins as I asked.
9. Within README.md's bounds, if a change settles my conflict, I'm offered one, with or without a `top` line. When I type in any change that I'm offered, I get cutting marks, and never a refusal or another conflict.
10. When I'm told that no other way to cut needs less weaving, or that this is the best way to cut, none that begins as I asked is better. Within README.md's bounds I always get such a plan and am told so, with or without a `top` line.
11. My plan is never worse than it would be without my `have` lines. If those are some of the bands that the design asks for without them, in any order and perhaps longer, it's no worse, in new bands and then in weaving, than weaving the rest. So with all of them I weave nothing more.

## Other rules
These are the ones that neither SPEC.md nor README.md gives.

### Alignments and conflicts
- An alignment goes one way. "A with B" allows other Bs between those that meet an A. To have both ways, she writes both.
- An alignment covers every A that shows on the finished cloth, even in part, but none that's wholly inside a hem.
- A block is *in view* if just half of it shows, so a lone meeting may be cut in half at the cloth's edge. An offset that's too long to have both blocks in view is a conflict.
- The block that a `top` line names needn't be in view. With `end`, all of it lies above the finished cloth.
- The `top` line is named only in conflicts that it has a part in, which come after those among the alignments alone.

### Plans
- Loom waste and shrinkage aren't counted.
- Pieces are never turned upside down, since that would reverse the motifs.
- A strip that could begin at either of two places against its neighbor, as when its repeat is twice as long, counts as two ways. That's outside the bounds for the best plan, but every way is still tried if that's affordable.
- The search for a plan is limited by a count of its work, and not by a clock, so a design gets the same plan on every machine.
- A `have` line may come before its pattern, and other lines may come between it and its flaws.

### Changes
- An adjustable block is changed only to settle a conflict, and never just to save weaving.
- The ranges of a pattern that's already woven are ignored even in choosing the steps below. Such patterns are named in the order of their `pattern` lines, whether or not they have a part in the conflict.
- If only a pattern that's on no strip has an adjustable block, she's told that no change settles the conflict, and not that no block is adjustable.
- Each `block` line is adjusted separately, even if another has the same name.
- New lengths are first tried in steps of the largest length that divides 0.5 and every block length, range end and offset on the cloth. So a range that ends in 12.1 gives steps of 0.1. If no change in those steps works, they're halved for as long as four decimal places allow, and last of all they're 0.0001.
- If changing one block is enough in the steps that are being tried, the smallest such change is offered. Otherwise several blocks change, and each of those changes is needed, but they may not be the fewest.
- Trying one block has no limit on time within README.md's bounds, and gets 2 seconds for each size of step outside them, where running out of time can mean that a larger change is offered. If only one block is adjustable and all its lengths were ruled out, she's told that no change settles the conflict.
- After 200,000 combinations of lengths in one size of step, or 10 seconds, the search makes one attempt to solve for them all at once, which gets 10 seconds too. So a slower machine may offer a different change or, outside README.md's bounds, give up sooner.
- If that attempt fails, and the design is two small patterns with narrow ranges that are aligned in just one way, every combination is tried, with no limit on time.
- Once the search has given up on several blocks, it tries the finer steps for one block only. Unless it has ruled them out, it then tries steps of 0.5, up to 4 from each length, on designs like those in README.md's bounds, with no limit on time. If that fails, it says that there may still be a change, and names the finest step that it ruled out.

### The page
- Tables come in the order of the `pattern` lines. A band on hand has its table, and counts in "In all", even if no strip has its pattern.
- The preview has a row for each level at which a block begins. On a cloth of over 100 strips, it stops after 1,000,000 of them divided by the number of strips.
- The preview's heading explains small letters only if it has one.
- The unit is printed as typed, except that the preview's heading says "inches" for `unit in`, in any capitals.
- A block's name is printed as it's first spelled in the file.
