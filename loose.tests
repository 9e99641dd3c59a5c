import sim
import tasks
import ./refold { LooseBlock, fold, fold_loosely }
import ./samples { all_words }

// Each letter is an item. A capital is important, and has the same key as its small letter.
fn fold_word(word: Str, max_block: Limit = 20, min_count: Limit = 2) -> LooseOutline {
  fold_loosely(word.bytes, letter => letter.lower_ascii(), max_block, min_count, is_capital)
}

fn is_capital(letter: u8) -> Bool { letter is 'A'..='Z' }

// Writes entries as in `3(c1-3(w)t)`.
fn written(word: Str, entries: [LooseEntry]) -> Text {
  var text = ""
  for entry in entries {
    match entry {
      :item(at) => text.add(word[at..at + 1])
      :block(block) => {
        if block.low != block.high { text.add("{block.low}-") }
        text.add("{block.high}({written(word, block.body)})")
      }
    }
  }

  text
}

fn folded(word: Str, max_block: Limit = 20, min_count: Limit = 2) -> Text {
  written(word, fold_word(word, max_block, min_count).entries)
}

fn block_in(entries: [LooseEntry], index: Size) -> LooseBlock {
  :block(block) = entries[index] else panic("no block")
  block
}

fn starts_and_counts(block: LooseBlock) -> List<(Size, Size)> {
  block.runs.map(run => (run.start, run.count))
}

test folded {
  "cwwwtcwtcwwt", 20, 2         => "3(c1-3(w)t)"
  "cwwwtcwtcwwt", 3, 2          => "3(c1-3(w)t)"
  "cwwwtcwtcwwt", 20, 3         => "3(c1-3(w)t)"
  "cwwwtcwtcwwt", 2, 2          => "c3(w)tcwtcwwt"
  "cwwwtcwtcwwt", 20, 4         => "cwwwtcwtcwwt"
  "cwwwtcwtcwwt", 20, 0         => "3(c1-3(w)t)"
  "cwwwtcwtcwwt", 0, 2          => "cwwwtcwtcwwt"
  "cpspstcpstcpspspst", 4, 2    => "3(c1-3(ps)t)"
  "borrcorceborrrce", 20, 2     => "2(b1-2(o1-3(r)c)e)"
  "cwwwtcwtEcwwtcwwwwt", 20, 2  => "2(c1-3(w)t)E2(c2-4(w)t)"
  "cwwtrrrcwwtrcwwtrr", 20, 2   => "3(cwwt1-3(r))"
  "cwwtrrrcwwtrcwwtrr", 4, 2    => "3(cwwt1-3(r))"  // The length that counts is the matched one.
  "xabcxababcxabcbcxabc", 20, 2 => "2(x1-2(ab)c)2(xa1-2(bc))"
  "abaabaaba", 20, 2            => "3(aba)"  // `3(1-2(a)b)a` is longer than the exact outline.
  "aabab", 20, 2                => "a2(ab)"  // `2(1-2(a)b)` is no shorter.
  "", 20, 2                     => ""
}

test "a loop of three calls is five lines, however long each wait is" {
  var log = List<Text>()
  for round in 0..900 {
    log.push("connect")
    log.grow_by(3 + round * round % 11 % 6, "wait")
    log.push("timeout")
  }

  expect fold_loosely(log, line => line, 20).render(at => log[at])
    == "900 times:\n| connect\n| 3 to 8 times:\n| | wait\n| timeout\n"
}

test "a loose outline is tied to its original positions" {
  word = "cwwwtcwtcwwt"
  result = fold_word(word)
  outer = block_in(result.entries, 0)
  expect result.expand() == [0, 1, 1, 1, 4, 0, 1, 4, 0, 1, 1, 4]
  expect result.positions_of(1) == [1, 2, 3, 6, 9, 10]
  expect starts_and_counts(block_in(outer.body, 1)) == [(1, 3), (6, 1), (9, 2)]
  [:item(8), :block(waits), :item(11)] = outer.round(2) else panic("not the third round")
  expect starts_and_counts(waits) == [(9, 2)] and waits.body == [:item(9)]

  // Exact folding still gives `c w w 2(w t c) w w t`.
  expect fold(word.bytes, letter => letter, 20).expand() == [0, 1, 2, 3, 4, 5, 3, 4, 5, 9, 10, 11]
}

test "a line stands for its item in every round" {
  expect fold_word("cpspstcpstcpspspst", 4).positions_of(2) == [2, 4, 8, 12, 14, 16]
  expect fold_word("cwwtrrrcwwtrcwwtrr").positions_of(1) == [1, 8, 13]
}

test "an opened round has ranges of its own" {
  word = "borrcorceborrrce"
  outer = block_in(fold_word(word).entries, 0)
  innermost = block_in(block_in(outer.body, 1).body, 1)
  expect starts_and_counts(innermost) == [(2, 2), (6, 1), (11, 3)]
  expect written(word, outer.round(0)) == "b2(o1-2(r)c)e"
  expect written(word, outer.round(1)) == "b1(o3(r)c)e"
}

test "each copy of a block that's written out has its inner blocks judged on their own" {
  expect folded("xawbawwwbxawbawwwwbxawbawb", 20, 3) == "3(xawba1-4(w)b)"
}

test "a block whose lines repeat becomes a block of fewer lines" {
  word = "bcacababc".repeat(6) + "bExwwwtxwtxwwt"
  expect folded(word, 20, 3) == "6(bcacababc)bE3(x1-3(w)t)"
  expect fold_word(word, 20, 3).positions_of(0) == [0, 9, 18, 27, 36, 45]
}

// Six copies of `b c a c a b a b c` match two at a time. This has the first `a` of each repeated.
fn stuttering(counts: [Size]) -> Text {
  counts.map(count => "bc{"a".repeat(count)}cababc").join("") + "b"
}

test "the copies in such a block have their inner blocks merged, if their ranges are the same" {
  word = stuttering([1, 3, 2, 1, 3, 3])
  expect folded(word, 20, 3) == "6(bc1-3(a)cababc)b"
  expect starts_and_counts(block_in(block_in(fold_word(word, 20, 3).entries, 0).body, 2))
    == [(2, 1), (11, 3), (22, 2), (32, 1), (41, 3), (52, 3)]
  expect folded(stuttering([1, 3, 2, 2, 3, 3]), 20, 3) == "3(bc1-3(a)cababcbc2-3(a)cababc)b"
  expect folded(stuttering([1, 2, 2, 1, 3, 2]), 20, 3) == "3(bc1-3(a)cababcbc1-2(a)cababc)b"
}

test "the limits may be as large as an Int" {
  expect folded("cwwwtcwt", Int.max_value()) == "2(c1-3(w)t)"
  expect folded("cwwwtcwt", Int.max_value(), Int.max_value()) == "cwwwtcwt"
}

test "a negative limit panics" {
  sim.allow_panics(1)
  (max_block, min_count) = each((-1, 2), (9, -1))
  expect tasks.isolated(
    () => fold_loosely([1, 1, 1], n => n, max_block, min_count).size
  ) fails tasks.StopReport { reason: :panic, .. }
}

data NotANumber {}

test "a key's failure reaches the caller" {
  expect fold_loosely(
    ["1", "x"],
    text => text.to_int() else fail NotANumber {},
    4,
  ) fails NotANumber {}
}

test "the key is asked for once for each ordinary item, and never for an important one" {
  for word in all_words("abA", each(0..=5)) {
    var asked = List<u8>()
    _ = fold_loosely(word.bytes, letter => {
      asked.push(letter)
      letter
    }, 9, 2, is_capital)

    expect asked == word.bytes.filter(letter => letter != 'A')
  }
}
