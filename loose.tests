// Loose folding and its views. refold.tests has the keys and the limits.

import random
import sim
import tasks
import ./loose_model { Line, plain_loose_outline }
import ./model { is_repetition }
import ./refold { EntryView, Limit, LooseBlock, LooseEntry, fold, fold_loosely }
import ./reading { read_back }
import ./samples {
  SmallLimit, Steps, all_words, fibonacci_word, grown_word, is_capital, looping_word,
}

// Each letter is an item. A capital is important, and has the same key as its small letter.
fn fold_word(word: Str, max_block: Limit = 20, min_count: Limit = 2) -> LooseOutline {
  fold_loosely(word.bytes, letter => letter.lower_ascii(), max_block, min_count, is_capital)
}

// Writes entries as in `3(c1-3(w)t)`.
fn written(word: Str, entries: [LooseEntry]) -> Text {
  var text = ""
  for entry in entries {
    match entry {
      :item(at) => text.add(word[at..at + 1])
      :block(block) => {
        if block.low != block.high { text.add("{block.low}-") }
        text.add("{block.high}({written(word, block.body)})")
      }
    }
  }

  text
}

fn folded(word: Str, max_block: Limit = 20, min_count: Limit = 2) -> Text {
  written(word, fold_word(word, max_block, min_count).entries)
}

fn block_in(entries: [LooseEntry], index: Size) -> LooseBlock {
  :block(block) = entries[index] else panic("no block")
  block
}

fn starts_and_counts(block: LooseBlock) -> List<(Size, Size)> {
  block.runs.map(run => (run.start, run.count))
}

test folded {
  "cwwwtcwtcwwt", 20, 2         => "3(c1-3(w)t)"
  "cwwwtcwtcwwt", 3, 2          => "3(c1-3(w)t)"
  "cwwwtcwtcwwt", 20, 3         => "3(c1-3(w)t)"
  "cwwwtcwtcwwt", 2, 2          => "c3(w)tcwtcwwt"
  "cwwwtcwtcwwt", 20, 4         => "cwwwtcwtcwwt"
  "cwwwtcwtcwwt", 20, 0         => "3(c1-3(w)t)"
  "cwwwtcwtcwwt", 0, 2          => "cwwwtcwtcwwt"
  "cpspstcpstcpspspst", 4, 2    => "3(c1-3(ps)t)"
  "borrcorceborrrce", 20, 2     => "2(b1-2(o1-3(r)c)e)"
  "cwwwtcwtEcwwtcwwwwt", 20, 2  => "2(c1-3(w)t)E2(c2-4(w)t)"
  "cwwtrrrcwwtrcwwtrr", 20, 2   => "3(cwwt1-3(r))"
  "cwwtrrrcwwtrcwwtrr", 4, 2    => "3(cwwt1-3(r))"  // The length that counts is the matched one.
  "xabcxababcxabcbcxabc", 20, 2 => "2(x1-2(ab)c)2(xa1-2(bc))"
  "abaabaaba", 20, 2            => "3(aba)"  // `3(1-2(a)b)a` is longer than the exact outline.
  "aabab", 20, 2                => "a2(ab)"  // `2(1-2(a)b)` is no shorter.
  "", 20, 2                     => ""
}

test "a loop of three calls is five lines, however long each wait is" {
  var log = List<Text>()
  for round in 0..900 {
    log.push("connect")
    log.grow_by(3 + round * round % 11 % 6, "wait")
    log.push("timeout")
  }

  expect fold_loosely(log, line => line, 20).render(at => log[at])
    == "900 times:\n| connect\n| 3 to 8 times:\n| | wait\n| timeout\n"
}

test "a loose outline is tied to its original positions" {
  word = "cwwwtcwtcwwt"
  result = fold_word(word)
  outer = block_in(result.entries, 0)
  expect result.expand() == [0, 1, 1, 1, 4, 0, 1, 4, 0, 1, 1, 4]
  expect result.positions_of(1) == [1, 2, 3, 6, 9, 10]
  expect starts_and_counts(block_in(outer.body, 1)) == [(1, 3), (6, 1), (9, 2)]
  [:item(8), :block(waits), :item(11)] = outer.round(2) else panic("not the third round")
  expect starts_and_counts(waits) == [(9, 2)] and waits.body == [:item(9)]

  // Exact folding still gives `c w w 2(w t c) w w t`.
  expect fold(word.bytes, letter => letter, 20).expand() == [0, 1, 2, 3, 4, 5, 3, 4, 5, 9, 10, 11]
}

test "a line stands for its item in every round" {
  expect fold_word("cpspstcpstcpspspst", 4).positions_of(2) == [2, 4, 8, 12, 14, 16]
  expect fold_word("cwwtrrrcwwtrcwwtrr").positions_of(1) == [1, 8, 13]
}

test "an opened round has ranges of its own" {
  word = "borrcorceborrrce"
  outer = block_in(fold_word(word).entries, 0)
  innermost = block_in(block_in(outer.body, 1).body, 1)
  expect starts_and_counts(innermost) == [(2, 2), (6, 1), (11, 3)]
  expect written(word, outer.round(0)) == "b2(o1-2(r)c)e"
  expect written(word, outer.round(1)) == "b1(o3(r)c)e"
}

test "a view opens one round after another, and each outlives the view that it came from" {
  result = fold_word("borrcorceborrrce")
  var views = result.views(), counts = List<Size>()
  while views.find_where(entry => entry is :block(_)) is some(i) and views[i] is :block(block) {
    counts.push(block.high())
    views = block.round(block.round_count() - 1)
  }

  expect counts == [2, 1, 3] and views is [:item(13)]
}

test "a view doesn't open a round that belongs to a later run" {
  sim.allow_panics(1)
  result = fold_word("cwwwtcwtcwwt")
  [:block(outer)] = result.views() else panic("no block")
  [_, :block(waits), _] = outer.round(1) else panic("no inner block")
  expect waits.round(0) is [:item(6)]
  expect tasks.isolated(() => waits.round(1).size) fails tasks.StopReport { reason: :panic, .. }
}

// Step 3: writing blocks out again. rounds.tests has steps 1 and 2.

test "each copy of a block that's written out has its inner blocks judged on their own" {
  expect folded("xawbawwwbxawbawwwwbxawbawb", 20, 3) == "3(xawba1-4(w)b)"
}

// Step 4: blocks whose lines repeat.

// Puts a word inside a loose block, where the exact outline can't take its place.
fn in_loose_rounds(word: Str) -> Text { "x{word}wwwx{word}wx{word}ww" }

test "a block whose lines repeat becomes a block of fewer lines" {
  word = in_loose_rounds("bcacababc".repeat(6) + "b")
  expect folded(word, 20, 3) == "3(x6(bcacababc)b1-3(w))"
  expect fold_word(word, 20, 3).positions_of(1)[..7] == [1, 10, 19, 28, 37, 46, 60]
}

// Six copies of `b c a c a b a b c` match two at a time. This has the first `a` of each repeated.
fn stuttering(counts: [Size]) -> Text {
  counts.map(count => "bc{"a".repeat(count)}cababc").join("") + "b"
}

test "repeated lines have their inner blocks merged, if their ranges are the same" {
  word = stuttering([1, 3, 2, 1, 3, 3])
  expect folded(word, 20, 3) == "6(bc1-3(a)cababc)b"
  expect starts_and_counts(block_in(block_in(fold_word(word, 20, 3).entries, 0).body, 2))
    == [(2, 1), (11, 3), (22, 2), (32, 1), (41, 3), (52, 3)]
  expect folded(stuttering([1, 3, 2, 2, 3, 3]), 20, 3) == "3(bc1-3(a)cababcbc2-3(a)cababc)b"
  expect folded(stuttering([1, 2, 2, 1, 3, 2]), 20, 3) == "3(bc1-3(a)cababcbc1-2(a)cababc)b"
}

test "blocks whose lines may repeat fold as the model says" (counts: [SmallLimit; 6]) {
  word = stuttering(counts.map(count => Size(1 + count % 3)))
  expect_like_model(word, 20, each(3, 4))
}

test "inner blocks whose lines may repeat fold as the model says" (counts: [SmallLimit; 6]) {
  word = in_loose_rounds(stuttering(counts.map(count => Size(1 + count % 3))))
  expect_like_model(word, 20, 3)
}

// Step 5: choosing between loose lines and exact ones.

// An important item, and then a part that keeps its loose lines. That mustn't sway the choice for
// the parts before it.
const loose_ending = "Exwwwtxwtxwwt"

test "a runaway repeat is folded, even beside a loop that only folds loosely" {
  var word = "ababcbcac".repeat(900)
  for round in 0..3000 { word.add("x{"w".repeat(3 + round % 6)}t") }
  result = fold_word(word, each(9, 20))
  expect result.render(at => word[at..at + 1]).count("\n") == 14
  expect written(word, result.entries) == "900(2(ab)cbcac)3000(x3-8(w)t)"
}

test "exact and loose parts are both tied to their original positions" {
  word = "ababcbcac".repeat(4) + loose_ending
  expect folded(word) == "4(2(ab)cbcac)E3(x1-3(w)t)"
  expect fold_word(word).positions_of(0) == [0, 2, 9, 11, 18, 20, 27, 29]
  expect fold_word(word).positions_of(38) == [38, 39, 40, 43, 46, 47]
}

test "a part that's a tie takes the exact lines" {
  expect folded("aababxwwwtxwtxwwt") == "a2(ab)3(x1-3(w)t)"
}

test "exact lines aren't chosen inside a loose block, even if they're fewer" {
  expect folded("abaabaaba") == "3(aba)"
  expect folded(in_loose_rounds("abaabaaba")) == "3(x3(1-2(a)b)a1-3(w))"
}

test "an item counts as one line, so tall labels can make the loose text the longer one" {
  items = "a a b a a a b c b c".replace("c", "c\nc\nc").split(' ').list()
  expect folded("aabaaabcbc") == "2(2-3(a)b)cbc"
  exact = fold(items, item => item, 20).render(at => items[at])
  loose = fold_loosely(items, item => item, 20).render(at => items[at])
  expect exact == "a\na\nb\n3 times:\n| a\n2 times:\n| b\n| c\n| c\n| c\n"
  expect (exact.count("\n"), loose.count("\n")) == (10, 11)
}

test "a tied part takes the exact lines, even before a part that stays loose" {
  word = "bcacababc".repeat(6) + "b" + loose_ending
  expect folded(word, 20, 3) == "6(bcacababc)bE3(x1-3(w)t)"
  expect fold_word(word, 20, 3).positions_of(0) == [0, 9, 18, 27, 36, 45]
}

test "the parts before a loose one are chosen as the model says" (counts: [SmallLimit; 6]) {
  word = stuttering(counts.map(count => Size(1 + count % 3))) + loose_ending
  expect_like_model(word, 20, each(3, 4))
}

// All five steps, against the model and the rules.

// The entries with all that each stands for, as the model has them.
fn as_lines(result: LooseOutline, entries: [LooseEntry]) -> List<Line> {
  entries.map(entry => match entry {
    :item(at) => Line.item(result.positions_of(at))
    :block(block) => Line.block(starts_and_counts(block), as_lines(result, block.body))
  })
}

// A written outline has a letter for each item's line, and a bracket for each block's.
fn lines_in(text: Str) -> Int { text.bytes.count(byte => byte.is_letter() or byte == '(') }

fn expect_like_model(word: Str, max_block: Limit, min_count: Limit) {
  result = fold_word(word, max_block, min_count)
  lines = plain_loose_outline(word, max_block, min_count)
  expect (word, written(word, result.entries)) == (word, loose_model.written(word, lines))
  expect as_lines(result, result.entries) == lines
  expect_rules(word, result, min_count)
}

// Checks the rules one by one, with no help from the model's search.
fn expect_rules(word: Str, result: LooseOutline, min_count: Limit) {
  shown = result.expand()
  everything = List.filled_by(word.size, at => Size(at))
  expect result.size == word.size
  expect shown.map(at => word[at]) == word.bytes
  expect opened(result.entries) == everything
  expect_opens_alike(result.views(), result.entries)
  for at in everything {
    expect result.positions_of(at) == everything.filter(other => shown[other] == shown[at])
  }

  expect read_back(result.render(at => word[at..at + 1]).lines()) == written(word, result.entries)
  for block in blocks_in(result.entries) {
    items = block.runs.flat_map(run => copy word.bytes[run.start..run.end])
    body = written(word, block.body)
    expect not items.any(is_capital)
    expect 1 + lines_in(body) < items.size
    expect block.runs.sum(run => run.count) == block.round_count() >= max(min_count, 2)
    expect not is_repetition(body)
  }
}

// The positions that a user gets to by opening every round. On the way, this checks that each inner
// block's runs and range are those that its rounds show when they're opened.
fn opened(entries: [LooseEntry]) -> List<Size> {
  var positions = List<Size>()
  for entry in entries {
    :block(block) = entry else {
      positions.push(entry.start())
      continue
    }

    rounds = List.filled_by(block.round_count(), index => block.round(index))
    for i, line in block.body {
      :block(inner) = line else continue
      runs = rounds.flat_map(round => starts_and_counts(block_in(round, i)))
      expect starts_and_counts(inner) == runs and runs.size == rounds.size
      expect inner.low == runs.map(run => run.1).min()
        and inner.high == runs.map(run => run.1).max()
    }

    inside = rounds.flat_map(round => opened(round))
    expect (entry.start(), entry.end()) == (inside[0], inside[inside.size - 1] + 1)
    expect block.low == rounds.size == block.high
    positions.append(inside)
  }

  positions
}

// Checks that views say what the entries do, and go on doing so as their rounds are opened.
fn expect_opens_alike(views: [EntryView], entries: [LooseEntry]) {
  expect_same_facts(views, entries)
  for i, entry in entries {
    if views[i] is :block(viewed) and entry is :block(block) {
      for index in 0..block.round_count() {
        expect_opens_alike(viewed.round(index), block.round(index))
      }
    }
  }
}

fn expect_same_facts(views: [EntryView], entries: [LooseEntry]) {
  expect views.map(entry => (entry.start(), entry.end(), entry is :item(_)))
    == entries.map(entry => (entry.start(), entry.end(), entry is :item(_)))
  for i, entry in entries {
    if views[i] is :block(viewed) and entry is :block(block) {
      expect (viewed.low(), viewed.high()) == (block.low, block.high)
      expect viewed.runs() == block.runs and viewed.round_count() == block.round_count()
      last = block.round_count() - 1
      expect viewed.round(last)[0].start() == block.round(last)[0].start()
      expect_same_facts(viewed.body(), block.body)
    }
  }
}

fn blocks_in(entries: [LooseEntry]) -> List<LooseBlock> {
  entries.flat_map(entry => if entry is :block(block) {
    [block] + blocks_in(block.body)
  } else {
    []
  })
}

test "every short word folds as the model says" {
  (letters, size) = each(("ab", 11), ("abc", 7), ("abA", 7))
  (max_block, min_count) = each((99, 2), (99, 3), (2, 0))
  for word in all_words(letters, size) { expect_like_model(word, max_block, min_count) }
}

test "a long word folds as the model says" (steps: Steps, max_block: u8, min_count: SmallLimit) {
  expect_like_model(grown_word(steps), max_block, min_count)
}

test "loops whose counts vary fold as the model says" (seed: u32) {
  var rng = random.new(seed)
  for min_count in 2..=4 {
    expect_like_model(looping_word(edit rng), 99, min_count)
    expect_like_model(looping_word(edit rng), rng.below(8), min_count)
  }
}

test "a Fibonacci word, whose repeats overlap at every scale, folds as the model says" {
  expect_like_model(fibonacci_word(200), each(3, 20, 999), each(2, 3))
}
