// What `fold` and `fold_loosely` share: their keys and their limits. outline.tests and loose.tests
// have what each one folds, and tests/ has rendering.

import sim
import tasks
import ./samples { Folding, Steps, all_words, grown_word, is_capital }

type Folded = exact(Outline) | loose(LooseOutline)

fn fold_by<T, K: Key + Copy, E>(
  folding: Folding,
  items: [T],
  key: fn(T) -> K fails E,
  max_block: Limit,
  is_important: fn(T) -> Bool = is_never_important,
) -> Folded fails E {
  match folding {
    :exact => :exact(fold(items, key, max_block, 2, is_important))
    :loose => :loose(fold_loosely(items, key, max_block, 2, is_important))
  }
}

fn Folded.expand(self) -> List<Size> {
  match self {
    :exact(folded) => folded.expand()
    :loose(folded) => folded.expand()
  }
}

test "a key can leave out a timestamp" {
  folding = each(Folding.all)
  lines = ["01 start", "02 ping", "03 pong", "04 ping", "05 pong", "06 stop"]
  expect fold_by(folding, lines, line => line[3..], 4).expand() == [0, 1, 2, 1, 2, 5]
  expect fold_by(folding, lines, line => line, 4).expand() == [0, 1, 2, 3, 4, 5]
}

data Call { name: Str, depth: Int }

test "the outline is the same whatever type the keys have" (steps: Steps) {
  word = grown_word(steps)
  letters = List.filled_by(word.size, at => word[at..at + 1])
  for folding in Folding.all {
    expected = fold_by(folding, letters, letter => "{letter}", word.size)
    expect fold_by(folding, letters, letter => letter.bytes, word.size) == expected
    expect fold_by(
      folding,
      letters,
      letter => (letter == "a", letter.strip_prefix("b"), letter == "c"),
      word.size,
    ) == expected
    expect fold_by(folding, letters, letter => Call { name: letter, depth: 1 }, word.size)
      == expected
  }
}

data NotANumber {}

fn number_in(text: Str) -> Int { text.to_int() else fail NotANumber {} }

test "a key's failure reaches the caller" {
  expect fold_by(each(Folding.all), ["1", "x"], text => number_in(text), 4) fails NotANumber {}
}

test "the key is asked for once for each ordinary item, and never for an important one" {
  folding = each(Folding.all)
  for word in all_words("abA", each(0..=5)) {
    var asked = List<u8>()
    _ = fold_by(folding, word.bytes, letter => {
      asked.push(letter)
      letter
    }, 9, is_capital)

    expect asked == word.bytes.filter(letter => letter != 'A')
  }
}

test "an important item needn't have a key" {
  lines = ["7", "7", "7", "oops", "7"]
  result = fold_by(each(Folding.all), lines, line => number_in(line), 4, line => line == "oops")
  expect result.expand() == [0, 0, 0, 3, 4]
}

test "the limits may be as large as an Int" {
  most = Int.max_value()
  pairs = ["a", "b", "a", "b"]
  expect fold(pairs, item => item, most).render(at => pairs[at]) == "2 times:\n| a\n| b\n"
  expect fold(pairs, item => item, most, most).render(at => pairs[at]).lines() == pairs

  waits = ["c", "w", "w", "w", "t", "c", "w", "t"]
  expect fold_loosely(waits, item => item, most).render(at => waits[at])
    == "2 times:\n| c\n| 1 to 3 times:\n| | w\n| t\n"
  expect fold_loosely(waits, item => item, most, most).render(at => waits[at]).lines() == waits
}

test "a negative limit panics" {
  sim.allow_panics(1)
  folding = each(Folding.all)
  (max_block, min_count) = each((-1, 2), (9, -1))
  expect tasks.isolated(() => match folding {
    :exact => fold([1, 1, 1], n => n, max_block, min_count).size
    :loose => fold_loosely([1, 1, 1], n => n, max_block, min_count).size
  }) fails tasks.StopReport { reason: :panic, .. }
}
