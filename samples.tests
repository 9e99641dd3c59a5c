// Inputs that the tests share.

import random { Rng }

pub type Folding = exact | loose

pub type SmallLimit = Int where 0 <= it <= 5

// In a word, each letter is an item, and a capital is important.
pub fn is_capital(letter: u8) -> Bool { letter is 'A'..='Z' }

// One id for each letter.
pub fn ids_of(letters: Str) -> List<Size> { letters.bytes.map(letter => Size(letter)) }

// Returns every word of this size that can be spelled with these letters.
pub fn all_words(letters: Str, size: Size) -> List<Text> {
  var words: List<Text> = [""]
  for _ in 0..size {
    words = words.flat_map(word => letters.char_list().map(letter => "{word}{letter}"))
  }

  words
}

pub fn fibonacci_word(min_size: Size) -> Text {
  var shorter = "a", word = "ab"
  while word.size < min_size { word = word + replace(edit shorter, word) }
  word
}

// Random letters seldom repeat, so a generated word is grown by steps that repeat its end.
pub type Step = a | b | c | important_a | repeat(Tail, Extra)
pub type Tail = Int where 1 <= it <= 12
pub type Extra = Int where 1 <= it <= 24
pub type Steps = List<Step> where it.size <= 14

pub fn grown_word(steps: Steps) -> Text {
  var word = ""
  for step in steps {
    match step {
      :a => word.add("a")
      :b => word.add("b")
      :c => word.add("c")
      :important_a => word.add("A")
      :repeat(tail, extra) => if not word.is_empty() {
        unit = min(tail, word.size)
        for _ in 0..extra { word.push(word[word.size - unit]) }
      }
    }
  }

  word
}

// Runs some nested loops, whose counts vary. A loop's body is chosen by a seed, so that it's the
// same in each round. Now and then a round repeats a part of itself, which inner blocks may
// overlap.
pub fn looping_word(edit rng: Rng) -> Text {
  var word = ""
  for _ in 0..=rng.below(3) {
    add_loop(edit word, edit rng, rng.below(1_000_000), 2)
    if rng.below(4) == 0 { word.add("A") }
  }

  word.first_bytes(150)
}

fn add_loop(edit word: Text, edit rng: Rng, seed: Int, depth: Int) {
  for _ in 0..=rng.below(2 + depth) {
    var body = random.new(seed)
    for _ in 0..=body.below(4) {
      if depth > 0 and body.below(3) == 0 {
        add_loop(edit word, edit rng, body.below(1_000_000), depth - 1)
      } else {
        word.push("abcd"[body.below(4)])
      }

      if rng.below(12) == 0 { word += copy word.last_bytes(2 + rng.below(2)) }
    }
  }
}
