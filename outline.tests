// Exact folding and its outline. refold.tests has the keys and the limits.

import sim
import tasks
import ./model { is_repetition, plain_outline }
import ./reading { read_out }
import ./refold { Limit, fold }
import ./samples { SmallLimit, Steps, all_words, fibonacci_word, grown_word, is_capital }

fn fold_word(word: Str, max_block: Limit = 99, min_count: Limit = 2) -> Outline {
  fold(word.bytes, letter => letter.lower_ascii(), max_block, min_count, is_capital)
}

// Writes entries as the model does.
fn written(word: Str, entries: [Entry]) -> Text {
  var text = ""
  for entry in entries {
    match entry {
      :item(at) => text.add(word[at..at + 1])
      :block(block) => text.add("{block.count}({written(word, block.body)})")
    }
  }

  text
}

fn folded(word: Str, max_block: Limit = 99, min_count: Limit = 2) -> Text {
  written(word, fold_word(word, max_block, min_count).entries)
}

test folded {
  "", 9, 2                   => ""
  "a", 9, 2                  => "a"
  "xabcabcabcy", 9, 2        => "x3(abc)y"
  "abcabcab", 9, 2           => "2(abc)ab"
  "aaabaaab", 9, 2           => "2(3(a)b)"
  "aaabaaabcaaabaaabc", 9, 2 => "2(2(3(a)b)c)"
  "aaabaaabcaaabaaabc", 8, 2 => "2(3(a)b)c2(3(a)b)c"
  "aaabaaabcaaabaaabc", 9, 3 => "3(a)b3(a)bc3(a)b3(a)bc"
  "ababcababcababc", 9, 3    => "3(ababc)"
  "aaaa", 0, 2               => "aaaa"
  "abcdabab", 9, 0           => "abcd2(ab)"
}

test "the best repeat is folded even if it spoils better ones, so a larger limit can cost lines" {
  word = "bbbaabaaaa"
  expect (folded(word, 20), lines_in(fold_word(word, 20).entries)) == ("bb2(baa)aa", 8)
  expect (folded(word, 2), lines_in(fold_word(word, 2).entries)) == ("3(b)aab4(a)", 7)
}

test "an important item is never in a block" {
  expect folded("AAAA") == "AAAA"
  expect folded("AbAbAb") == "AbAbAb"
  expect folded("Aaaa") == "A3(a)"
  expect folded("aaaA") == "3(a)A"
  expect folded("abababAbabab") == "3(ab)A2(ba)b"
  expect folded("aaaBaaaB") == "3(a)B3(a)B"
}

test "a block is tied to its original positions" {
  [:item(0), :block(outer), :item(11)] = fold_word("xbaaacbaaacy").entries else panic("no block")
  expect (outer.start, outer.unit, outer.count, outer.end()) == (1, 5, 2, 11)
  [:item(1), :block(inner), :item(5)] = outer.body else panic("no inner block")
  expect (inner.start, inner.unit, inner.count, inner.end()) == (2, 1, 3, 5)
  expect inner.body == [:item(2)]
}

test "a line leads to each item that it stands for" {
  result = fold_word("xbaaacbaaacy")
  expect result.entries.map(entry => (entry.start(), entry.end())) == [(0, 1), (1, 11), (11, 12)]
  expect result.positions_of(0) == [0]
  expect result.positions_of(1) == [1, 6]
  expect result.positions_of(each(2, 4, 8)) == [2, 3, 4, 7, 8, 9]
  expect result.positions_of(11) == [11]
}

test "a repetition can be opened, and so can the blocks inside it" {
  [_, :block(outer), _] = fold_word("xbaaacbaaacy").entries else panic("no block")
  expect outer.repetition(0) == outer.body
  [:item(6), :block(inner), :item(10)] = outer.repetition(1) else panic("not the second one")
  expect inner.repetition(2) == [:item(9)]
}

test "a position or a repetition that isn't there panics" {
  sim.allow_panics(2)
  result = fold_word("aaab")
  [:block(block), _] = result.entries else panic("no block")
  expect tasks.isolated(() => result.positions_of(4)) fails tasks.StopReport { reason: :panic, .. }
  expect tasks.isolated(() => block.repetition(3).size) fails tasks.StopReport {
    reason: :panic,
    ..,
  }
}

// Checks the rules one by one, with no help from the model's search.
fn expect_rules(word: Str, max_block: Limit, min_count: Limit) {
  result = fold_word(word, max_block, min_count)
  expect result.size == word.size
  expect result.expand().map(at => word[at].lower_ascii()) == word.lower_ascii().bytes
  expect_all_reachable(result)
  expect read_out(result.render(at => word[at..at + 1]).lines()).join("") == word
  for block in blocks_in(result.entries) {
    expect block.count >= min_count and block.unit <= max_block
    expect 1 + lines_in(block.body) < block.count * lines_in(block.body)
    expect not is_repetition(word[block.start..block.start + block.unit])
    expect not word.bytes[block.start..block.end()].any(is_capital)
  }
}

fn expect_all_reachable(result: Outline) {
  everything = List.filled_by(result.size, at => Size(at))
  expect opened(result.entries) == everything
  shown = result.expand()
  for at in everything {
    expect result.positions_of(at) == everything.filter(other => shown[other] == shown[at])
  }
}

// The positions that a user gets to by opening every fold.
fn opened(entries: [Entry]) -> List<Size> {
  var positions = List<Size>()
  for entry in entries {
    match entry {
      :item(at) => positions.push(at)
      :block(block) => for index in 0..block.count {
        positions.append(opened(block.repetition(index)))
      }
    }
  }

  positions
}

fn blocks_in(entries: [Entry]) -> List<Block> {
  var blocks = List<Block>()
  for entry in entries {
    if entry is :block(block) {
      blocks.push(block)
      blocks.append(blocks_in(block.body))
    }
  }

  blocks
}

fn lines_in(entries: [Entry]) -> Int {
  entries.sum(entry => if entry is :block(block) { 1 + lines_in(block.body) } else { 1 })
}

fn expect_like_model(word: Str, max_block: Limit, min_count: Limit) {
  expect (word, folded(word, max_block, min_count))
    == (word, plain_outline(word, max_block, min_count))
  expect_rules(word, max_block, min_count)
}

test "every short word folds as the model says" {
  (letters, size) = each(("ab", 7), ("ab", 12), ("abc", 7), ("abA", 7))
  (max_block, min_count) = each((99, 2), (99, 3), (2, 2))
  for word in all_words(letters, size) { expect_like_model(word, max_block, min_count) }
}

test "a long word folds as the model says" (steps: Steps, max_block: u8, min_count: SmallLimit) {
  word = grown_word(steps)
  expect_like_model(word, max_block, min_count)
  expect_like_model(word, word.size, 2)
}

test "a Fibonacci word, whose repeats overlap at every scale, folds as the model says" {
  expect_like_model(fibonacci_word(300), each(3, 20, 999), each(2, 3))
}
