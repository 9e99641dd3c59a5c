// A slow, plain folder, written from the words of SPEC.md and NOTES.md. It shares no code with the
// package. Each letter is an item, and a block is written as in `3(ab)`. A capital is important,
// and has the same key as its small letter.

pub fn plain_outline(word: Str, max_block: Int, min_count: Int) -> Text {
  var best_saving = 0, best = (0, 0, 0)
  for start in 0..word.size {
    for unit in 1..=min(max_block, word.size - start) {
      block = word[start..start + unit]
      if block != block.lower_ascii() { break }
      var count = 1
      while word[start + count * unit..].starts_with(block) { count += 1 }
      saving = unit * count - (1 + unit)
      if saving > best_saving and count >= min_count and not is_repetition(block) {
        best_saving = saving
        best = (start, unit, count)
      }
    }
  }

  if best_saving == 0 { return word }
  (from, size, times) = best
  before = plain_outline(word[..from], max_block, min_count)
  inside = plain_outline(word[from..from + size], max_block, min_count)
  after = plain_outline(word[from + size * times..], max_block, min_count)
  "{before}{times}({inside}){after}"
}

pub fn is_repetition(block: Str) -> Bool {
  for size in 1..block.size {
    if block[..size].repeat(block.size / size) == block { return true }
  }

  false
}
