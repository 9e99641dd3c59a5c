# Notes

## Open questions
- **What is a line saved?** SPEC.md doesn't say what a fold costs. Here an item takes one line, and a block takes one for its count plus those of one repetition. So `a a` stays as it is, while `a a a` and `a b a b` fold.
- **Do the folds inside a block count toward its rank?** Here they don't. A repeat is ranked by the lines that it saves by itself, and its inside is searched once it's chosen.
- **Should a fold be passed over if it spoils better ones?** Here it isn't, since SPEC.md puts the one that saves most first. So `b b b a a b a a a a` becomes `b b 2(b a a) a a`, in 8 lines, where `3(b) a a b 4(a)` takes 7, and a larger `max_block` can give a longer outline. The alternative is to search for the shortest outline.
- **Should `render` escape control characters?** Here it doesn't, so a label keeps its colors. But on a terminal, a carriage return or an escape sequence in a label can overwrite a margin or another line.
- **May a block be a single item?** SPEC.md speaks of multi-item blocks, but also of the shortest unit, and that of `a a a a` is `a`. Here it may.
- **Is the first repetition of a block "hidden in a fold"?** Here it is, although it's shown. An important item is never part of a block at all.

## Rules that must always hold
1. Expanding my outline gives back my keys exactly, in their order.
2. I can reach every one of my items from the outline, and each belongs to just one line.
3. An item that I marked important is never in a fold, and no item is rendered as part of a fold that it isn't in.
4. Every fold saves at least one line, repeats at least as often as I asked, and is no longer than I allowed.
5. A block is never itself a repetition of something shorter.
6. The repeat that saves the most lines is folded first, and nothing that could be folded is left over, inside a block or outside.

## Other rules
- Of two repeats that save as many lines, the one that starts first is folded first. So a repetition that's cut short comes after its block, and not before.
- A repeat that loses some items to a better one competes again with what it has left.
