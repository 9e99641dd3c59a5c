// No line passes for part of a fold that it isn't in. colors.tests has lines with color codes.

import refold { fold }
import ../reading { read_out }
import ../samples { Folding, Steps, all_words, grown_word, is_capital }
import ./labels { Label, Margin, Piece, after_retries, items_from, rendered, text_of, words }

test "an important line that begins with a bar isn't shown in the fold above it" {
  log = ["retry", "retry", "retry", "| ValueError: disk full"]
  result = fold(log, line => line, 9, is_important: line => line.contains("Error"))
  expect result.render(at => log[at]) == "3 times:\n| retry\n\\| ValueError: disk full\n"
}

test "a label's bars are written the same whatever the margin" {
  expect rendered(each(Folding.all), ["a | b", "| c", "a | b", "| c", "\\| d"], "  ")
    == "2 times:\n  a | b\n  \\| c\n\\\\| d\n"
}

test "an indented line just after a block isn't shown in that block" {
  folding = each(Folding.all)
  expect rendered(folding, ["a", "a", "a", "  disk full\n  at save"], "  ")
    == "3 times:\n  a\n\\  disk full\n  at save\n"
  expect rendered(folding, words("a a a >b a a a >b"), ">") == "2 times:\n>3 times:\n>>a\n>\\>b\n"
}

test "an important line that begins with the margin isn't shown in the fold above it" {
  expect rendered(each(Folding.all), words("a a a E"), "E") == "3 times:\nEa\n\\E\n"
}

test "a label that reads as a count doesn't make a fold of the line after it" {
  (folding, count) = (each(Folding.all), each("3 times:", "1 to 3 times:"))
  expect rendered(folding, [count, "  a"], "  ") == "{count}\n\\  a\n"
}

test "an indented line that can't pass for part of another fold is left alone" {
  folding = each(Folding.all)
  expect rendered(folding, ["  a", "failed 3 times:", "  b"], "  ") == "  a\nfailed 3 times:\n  b\n"
  expect rendered(folding, ["  a", "  a", "  a", " b", "  c"], "  ") == "3 times:\n    a\n b\n  c\n"
}

test "a margin may look like an escape or a count" {
  folding = each(Folding.all)
  expect rendered(folding, words("a a a \\b"), "\\") == "3 times:\n\\a\n \\b\n"
  expect rendered(folding, words("a a a |b"), "\\|") == "3 times:\n\\|a\n \\|b\n"
  expect rendered(folding, words("a a a b c b c"), "2") == "3 times:\n2a\n\\2 times:\n2b\n2c\n"
}

test "a range that begins with the margin is escaped inside a block too" {
  expect rendered(:loose, words("c a a a w w w t c a a a w t"), "1")
    == "2 times:\n1c\n13 times:\n11a\n1\\1 to 3 times:\n11w\n1t\n"
}

test "blank lines don't let an indented line join the fold above them" {
  folding = each(Folding.all)
  items = words("retry retry retry") + ["", "  ", "    ERROR disk full", "    at main"]
  expect rendered(folding, items, "    ")
    == "3 times:\n    retry\n\n  \n\\    ERROR disk full\n    at main\n"
  expect rendered(folding, ["3 times:\n\t \r", "  b"], "  ") == "3 times:\n\t \r\n\\  b\n"
  expect rendered(folding, ["start", "", "    at main"], "    ") == "start\n\n    at main\n"
}

test "a blank line that's escaped ends the fold, and so does any other control character" {
  folding = each(Folding.all)
  expect rendered(folding, ["a", "a", "a", "  ", "  b"], "  ") == "3 times:\n  a\n\\  \n  b\n"
  control = each("\u{b}", "\u{c}", "\u{1b}")
  expect rendered(folding, ["a", "a", "a", control, "  b"], "  ")
    == "3 times:\n  a\n{control}\n  b\n"
}

test "text that only resembles a margin or a count isn't escaped" {
  expect after_retries(["\tERROR disk full"], "    ") == "\tERROR disk full\n"
  expect rendered(each(Folding.all), ["start", "    3 times:", "        b"], "    ")
    == "start\n    3 times:\n        b\n"
}

test "an escaped line can look like a label that begins with a backslash" {
  expect after_retries([each("    b", "\\    b")], "    ") == "\\    b\n"
}

fn reads_as_count(line: Str) -> Bool {
  match line.trim_prefix("\\").split(' ').list() {
    [count, "times:"] => count.to_u64() is not none
    [low, "to", high, "times:"] => low.to_u64() is not none and high.to_u64() is not none
    else => false
  }
}

// How many folds each line seems to be in. A fold is a count, and then the lines after it for as
// long as they have one more margin. A blank line doesn't end one.
fn apparent_depths(lines: [Str], margin: Str) -> List<Int> {
  var depths = List<Int>(), open = 0
  for line in lines {
    var depth = 0
    while depth < open and line.starts_with(margin.repeat(depth + 1)) { depth += 1 }
    depths.push(depth)
    said = line[depth * margin.size..]
    if said.bytes.all(byte => byte is ' ' | '\t' | '\r') { continue }
    open = if reads_as_count(said) { depth + 1 } else { depth }
  }

  depths
}

// Unlike `lines`, this keeps a carriage return.
fn lines_of(text: Str) -> List<Str> {
  if text.is_empty() { [] } else { text.trim_suffix("\n").split('\n').list() }
}

// Compares a text with the one that has bars, which other tests read back into its items.
fn expect_like_bars(folding: Folding, items: [Str], margin: Str) {
  with_bars = rendered(folding, items, "| ")
  text = rendered(folding, items, margin)
  lines = lines_of(text)
  depths = apparent_depths(lines_of(with_bars), "| ")
  expect apparent_depths(lines, margin) == depths
  for at, barred in lines_of(with_bars) {
    (indent, said) = (margin.repeat(depths[at]), barred[2 * depths[at]..])
    unescaped = "{indent}{said}"
    if lines[at] == unescaped { continue }

    // A line may only differ if it would have been misread.
    escape = if margin.starts_with("\\") { " " } else { "\\" }
    expect lines[at] == "{indent}{escape}{said}"
    expect apparent_depths(lines[..at] + [unescaped[..]], margin)[at] > depths[at]
  }
}

test "only the margin changes, except where a line would seem to be in the wrong fold" (
  seed: u32,
  pieces: Margin,
  labels: [Label; 4],
) {
  margin = pieces.map(piece => piece.text).join("")
  items = items_from(seed, labels, margin)
  for folding in Folding.all {
    expect_like_bars(folding, items.map(item => item[..]), margin)
  }
}

test "no three lines after a block or a count seem to be in the wrong fold" {
  (folding, margin) = (each(Folding.all), each("  ", "\t", ">", "\\", "2"))
  kinds: List<Text> = ["", " ", "\r", "x", "2 times:", margin, "{margin}x"]
  for word in all_words("0123456", 3) {
    round = words("a a a") + word.bytes.map(digit => kinds[digit - '0'][..])
    expect_like_bars(folding, round + words("b c b c"), margin)
    expect_like_bars(folding, round.repeat(2), margin)
  }
}

test "an outline reads back, whatever its labels say" (steps: Steps, labels: [Label; 3]) {
  word = grown_word(steps)
  lines_at = word.lower_ascii().bytes
    .map(letter => { labels[letter - 'a'].map(line => text_of(line, "| ")) })

  outline = fold(word.bytes, letter => letter.lower_ascii(), 99, 2, is_capital)
  text = outline.render(at => lines_at[at].join("\n") + "\n")
  expect read_out(lines_of(text)) == lines_at.join([])
}

test "every line of up to three pieces reads back, inside a block and after one" {
  pieces = Piece.all.map(piece => "{piece.text}") + ["| ", ""]
  for first in pieces {
    for second in pieces {
      for third in pieces {
        line = "{first}{second}{third}"
        items: List<Str> = [line, line, line, "a", "a", "a", line]
        expect read_out(lines_of(rendered(:exact, items, "| "))) == items.map(item => copy item)
      }
    }
  }
}
