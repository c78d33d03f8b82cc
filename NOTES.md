# Notes

## Open questions
- **Does an alignment go both ways?** We took it as one way. "A with B" means that every A meets a B, and there may be other Bs between them. That lets a long repeat sit beside one of half its length. To have both ways, she writes both.
- **Where does weaving begin?** We took it to begin with the first block that she entered, and to stop at the last cut. Anything before the first cut counts as waste. Loom waste and shrinkage aren't counted.

## What must always hold
1. Every alignment that I asked for holds from the top of the cloth to the bottom.
2. My pieces, hems and waste add up to exactly the length that I weave.
3. Each strip of my cloth gets one piece, of the full length and the right pattern, and no two pieces overlap.
4. My motifs are never reordered.
5. A block's length changes only if I marked it adjustable, and only within the range that I gave.
6. I'm told of a conflict only if there really is no way to cut, and a change that I'm offered really settles it.
