# Notes

## Open questions
None.

## Rules that must always hold
1. Expanding my outline, exact or loose, gives back my keys exactly, in their order.
2. I can reach every one of my items from the outline, and each belongs to just one line.
3. An item that I marked important is never in a fold, and no item is rendered as part of a fold that it isn't in. Neither blank lines nor color codes let it pass for that.
4. Every fold takes fewer lines than the items that it stands for, repeats at least as often as I asked, and is no longer than I allowed. A loose fold's rounds are added together, and their length is the one at which they matched.
5. A block is never itself a repetition of something shorter. For a loose block, that means that its lines aren't a repetition of fewer lines with the same keys, counts and ranges.
6. In exact folding, the repeat that saves the most lines is folded first, and nothing that could be folded is left over, inside a block or outside.
7. Loose folding never gives more lines than exact folding, in all or in any part, and every count or range that it shows is true.
8. If I give no margin, or a bar and a space, the text is exactly what it was before I could choose one, except that color codes don't hide a leading bar from its backslash.
9. Whatever the margin, the text has the same number of lines, in the same order, with the same counts.
10. I can render a million items, and open every round of them, in seconds. The time to render grows in proportion to the text, in every build. For a deep loose outline, the rounds have to be opened through its views.

## Other rules
- An item takes one line, and a block takes one for its count plus those of one repetition. So `a a` stays as it is, while `a a a` and `a b a b` fold.
- A block may be a single item.
- A block's first repetition counts as hidden in the fold, although it's shown. So an important item is never part of a block at all.

In rendering:
- The margin is used just as I give it, once for each block that a line is inside. An empty one, or one that holds a line feed, panics, even if there's no block.
- A label's line that begins with a bar gets its backslash whatever the margin is.
- A line that would begin with one margin too many gets a backslash if it comes straight after a block, or straight after a label's line that reads as a count. Blank lines in between are passed over, unless they were escaped themselves. Anywhere else it's left alone. If the margin begins with a backslash, the line gets a space instead.
- `render` doesn't escape control characters, so a label keeps its colors. Every escape is decided as if color codes weren't there, and so is whether it's a backslash or a space.
- Color codes are found in one pass, in each label's line and in the margin apart. So what's left on both sides of one doesn't make another.

In exact folding:
- A repeat is ranked by the lines that it saves by itself. The folds inside it don't count, and are searched for once it's chosen.
- A fold isn't passed over because it spoils better ones. So `b b b a a b a a a a` becomes `b b 2(b a a) a a`, in 8 lines, where `3(b) a a b 4(a)` takes 7, and a larger `max_block` can give a longer outline.
- Of two repeats that save as many lines, the one that starts first is folded first. So a repetition that's cut short comes after its block, and not before.
- A repeat that loses some items to a better one competes again with what it has left.

In loose folding:
- A round's length is the number of items that it shows, counting each inner block's contents once. For each length from 1 up to `max_block`, from left to right, two or more rounds that match back to back become a block of as many as match. A round never cuts an earlier block.
- Rounds match when they show the same keys in the same order. What's a block in one round and stands once in another is that block with a count of 1. A round doesn't join if one of its inner blocks overlaps one in the rounds already taken, with neither inside the other.
- Then, from the outside in, a block whose count never varies is written out again if that count is below `min_count`, or if it's one item twice. Each copy's inner blocks are judged on their own.
- A loose block may show more items than `max_block`, once its inner blocks are written out. So with a `max_block` of 4, `c w w t r r r c w w t r c w w t r r` gives `3(c w w t 1-3(r))`.
- Then, from the inside out, a block whose lines are a repetition of fewer lines becomes a block of those, with more rounds.
- Then the list is cut into parts, wherever an outermost entry starts both in that outline and in the exact one. A part keeps its loose lines if they're fewer, and otherwise takes the exact ones. Nothing is chosen inside a block, or folded again afterwards.
- A range is taken over every round that its line stands for. In a round that's been opened, it's taken over that round alone, and a loop that ran once there is still a block.
