import ./samples { ids_of }

fn passes(word: Str, start: Size, unit: Size, count: Size) -> Bool {
  is_foldable(ids_of(word), Repeat { start, unit, count }, Limits { max_block: 4, min_count: 2 })
}

test passes {
  "xababab", 1, 2, 3    => true
  "xababab", 0, 2, 3    => false  // It doesn't repeat.
  "xababab", 1, 2, 4    => false  // It runs off the end.
  "abababab", 0, 4, 2   => false  // It has a shorter unit.
  "abaaba", 0, 3, 2     => true
  "aa", 0, 1, 2         => false  // It saves nothing.
  "abcdeabcde", 0, 5, 2 => false  // It's too long.
  "aaa", 0, 0, 3        => false
}
