// Inputs that the tests share.

// One id for each letter.
pub fn ids_of(letters: Str) -> List<Size> { letters.bytes.map(letter => Size(letter)) }

// Returns every word of this size that can be spelled with these letters.
pub fn all_words(letters: Str, size: Size) -> List<Text> {
  var words: List<Text> = [""]
  for _ in 0..size {
    words = words.flat_map(word => letters.char_list().map(letter => "{word}{letter}"))
  }

  words
}

// Random letters seldom repeat, so a generated word is grown by steps that repeat its end.
pub type Step = a | b | c | important_a | repeat(Tail, Extra)
pub type Tail = Int where 1 <= it <= 12
pub type Extra = Int where 1 <= it <= 24
pub type Steps = List<Step> where it.size <= 14

pub fn grown_word(steps: Steps) -> Text {
  var word = ""
  for step in steps {
    match step {
      :a => word.add("a")
      :b => word.add("b")
      :c => word.add("c")
      :important_a => word.add("A")
      :repeat(tail, extra) => if not word.is_empty() {
        unit = min(tail, word.size)
        for _ in 0..extra { word.push(word[word.size - unit]) }
      }
    }
  }

  word
}
