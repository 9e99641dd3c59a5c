# Notes

## Open questions
None.

## Rules that must always hold
1. Expanding my outline, exact or loose, gives back my keys exactly, in their order. I can reach every one of my items from it, and each belongs to just one line.
2. An item that I marked important is never in a block, not even in the repetition that's shown.
3. No item is rendered as part of a fold that it isn't in. Neither blank lines nor color codes let it pass for that.
4. Every block takes fewer lines than the items that it stands for, repeats at least as often as I asked, and is no longer than I allowed. A loose block's rounds are added together, and their length is the one at which they matched.
5. A block is never itself a repetition of something shorter. For a loose block, that means that its lines aren't a repetition of fewer lines with the same keys, counts and ranges.
6. In exact folding, the repeat that saves the most lines is folded first, and nothing that could be folded is left over, inside a block or outside.
7. Loose folding never gives more lines than exact folding, in all or in any part. Every count or range that it shows is true of all the rounds that its line stands for.
8. Whatever the margin, the text has the same number of lines, in the same order, with the same counts.
9. I can render a million items, and open every round of them, in seconds. The time to render grows in proportion to the text, in every build. For a deep loose outline, the rounds have to be opened through its views.

## Other rules
In exact folding:
- A repeat is ranked by the lines that it saves by itself, without the folds inside it.
- Of two repeats that save as many lines, the one that starts first is folded first. So a repetition that's cut short comes after its block, and not before.
- A repeat that loses some items to a better one competes again with what it has left.
- A fold isn't passed over because it spoils better ones, so a larger `max_block` can give a longer outline.

In rendering:
- A margin that isn't allowed panics even if the outline has no block.
- Color codes are found in one pass, in each line of a label and in the margin apart. So what's left on both sides of one doesn't make another.
