import ./samples { Steps, all_words, grown_word, ids_of }

fn sorted_streaks(word: Str, max_unit: Int) -> List<Streak> {
  find_streaks(ids_of(word), max_unit).sorted_by(streak => (streak.unit, streak.start))
}

// Tries every unit at every position.
fn plain_streaks(word: Str, max_unit: Int) -> List<Streak> {
  var found = List<Streak>()
  for unit in 1..=min(max_unit, word.size) {
    for start in 0..word.size - unit {
      if start > 0 and word[start - 1] == word[start - 1 + unit] { continue }
      var end = start + unit
      while end < word.size and word[end] == word[end - unit] { end += 1 }
      if end - start >= 2 * unit { found.push(Streak { start, end, unit }) }
    }
  }

  found
}

test sorted_streaks {
  "", 9           => []
  "abc", 9        => []
  "xabcabcaby", 3 => [Streak { start: 1, end: 9, unit: 3 }]
  "xabcabcaby", 2 => []
  "aaaa", 9       => [Streak { start: 0, end: 4, unit: 1 }, Streak { start: 0, end: 4, unit: 2 }]
  "aaaa", 0       => []
}

test "every short word has the streaks that a plain search finds" {
  for word in all_words("ab", each(0..=10)) {
    for max_unit in [1, 2, 3, Int.max_value()] {
      expect sorted_streaks(word, max_unit) == plain_streaks(word, max_unit)
    }
  }
}

test "a long word has the streaks that a plain search finds" (steps: Steps, max_unit: u8) {
  word = grown_word(steps)
  expect sorted_streaks(word, max_unit) == plain_streaks(word, max_unit)
}
