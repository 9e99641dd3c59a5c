import ./loose_outline { PlannedRun, block_from, outline_from }
import ./samples { ids_of }

// Whether a word may be one block, which has this many rounds of single items.
fn passes(word: Str, count: Size, min_count: Limit) -> Bool {
  body = List.filled_by(word.size / count, at => LooseEntry.item(at))
  block = block_from([PlannedRun { start: 0, count }], body)
  is_sound(outline_from([:block(block)], word.size), ids_of(word), min_count)
}

test passes {
  "ababab", 3, 3   => true
  "ababab", 3, 4   => false  // It has too few rounds.
  "ababac", 3, 2   => false  // It doesn't repeat.
  "abababab", 2, 2 => false  // Its lines repeat.
  "abaaba", 2, 2   => true
  "aa", 2, 2       => false  // It saves nothing.
  "ab", 1, 0       => false
}
