// Renders exact and loose outlines with a margin of the caller's choosing.

import refold { fold, fold_loosely }
import sim
import tasks
import ../samples { Folding, all_words }
import ./labels { Label, Margin, after_retries, items_from, rendered, words }

const retries = "start connect wait wait wait connect wait wait wait done"

test "a line gets the margin once for each block that it's inside" {
  expect rendered(each(Folding.all), words(retries), "    ")
    == "start\n2 times:\n    connect\n    3 times:\n        wait\ndone\n"
  expect rendered(:loose, words("c w w w t c w t c w w t"), "│ ")
    == "3 times:\n│ c\n│ 1 to 3 times:\n│ │ w\n│ t\n"
}

test "no space is added after the margin" {
  expect rendered(each(Folding.all), words("a b a b E a b a b a b"), ">")
    == "2 times:\n>a\n>b\nE\n3 times:\n>a\n>b\n"
}

test "each line of a label gets the margin" {
  x = "retry\nno answer"
  expect rendered(each(Folding.all), [x, x, x, "y"], "\t") == "3 times:\n\tretry\n\tno answer\ny\n"
}

test "a label is split at line feeds alone, and only its last one is dropped" {
  items = List<Str>.filled(3, "one\r\ntwo\n\n") + List<Str>.filled(3, "10%\r20%")
  expected = "3 times:\n| one\r\n| two\n| \n3 times:\n| 10%\r20%\n"
  expect fold(items, item => item, 20).render(at => items[at]) == expected
  expect fold_loosely(items, item => item, 20).render(at => items[at]) == expected
}

test "a label is asked for once for each item that's shown, in order" {
  items = words("x c w w w t c w w w t y")
  var asked = List<Size>()
  _ = fold(items, item => item, 20).render(at => noted(edit asked, at))
  expect replace(edit asked, []) == [0, 1, 2, 5, 11]
  _ = fold_loosely(items, item => item, 20).render(at => noted(edit asked, at))
  expect asked == [0, 1, 2, 5, 11]
}

fn noted(edit asked: List<Size>, at: Size) -> Text {
  asked.push(at)
  "{at}"
}

test "the margin is a bar and a space unless one is given" {
  items = words(retries)
  expected = "start\n2 times:\n| connect\n| 3 times:\n| | wait\ndone\n"
  expect fold(items, item => item, 20).render(at => items[at]) == expected
  expect fold_loosely(items, item => item, 20).render(at => items[at]) == expected
  expect rendered(each(Folding.all), items, "| ") == expected
}

test "an outline with no block has no margin" {
  folding = each(Folding.all)
  expect rendered(folding, words("a b c"), "  ") == "a\nb\nc\n"
  expect rendered(folding, [], "  ") == ""
}

test "a label's bars are written the same whatever the margin" {
  expect rendered(each(Folding.all), ["a | b", "| c", "a | b", "| c", "\\| d"], "  ")
    == "2 times:\n  a | b\n  \\| c\n\\\\| d\n"
}

test "a margin that's empty or holds a line feed panics" {
  sim.allow_panics(1)
  (folding, margin) = (each(Folding.all), each("", ">\n", "\n", "a\nb"))
  text = each("a b c", "a a a", "")
  expect tasks.isolated(() => rendered(folding, words(text), margin)) fails tasks.StopReport {
    reason: :panic,
    ..,
  }
}

test "an indented line just after a block isn't shown in that block" {
  folding = each(Folding.all)
  expect rendered(folding, ["a", "a", "a", "  disk full\n  at save"], "  ")
    == "3 times:\n  a\n\\  disk full\n  at save\n"
  expect rendered(folding, words("a a a >b a a a >b"), ">") == "2 times:\n>3 times:\n>>a\n>\\>b\n"
}

test "an important line that begins with the margin isn't shown in the fold above it" {
  expect rendered(each(Folding.all), words("a a a E"), "E") == "3 times:\nEa\n\\E\n"
}

test "a label that reads as a count doesn't make a fold of the line after it" {
  (folding, count) = (each(Folding.all), each("3 times:", "1 to 3 times:"))
  expect rendered(folding, [count, "  a"], "  ") == "{count}\n\\  a\n"
}

test "an indented line that can't pass for part of another fold is left alone" {
  folding = each(Folding.all)
  expect rendered(folding, ["  a", "failed 3 times:", "  b"], "  ") == "  a\nfailed 3 times:\n  b\n"
  expect rendered(folding, ["  a", "  a", "  a", " b", "  c"], "  ") == "3 times:\n    a\n b\n  c\n"
}

test "a margin may look like an escape or a count" {
  folding = each(Folding.all)
  expect rendered(folding, words("a a a \\b"), "\\") == "3 times:\n\\a\n \\b\n"
  expect rendered(folding, words("a a a |b"), "\\|") == "3 times:\n\\|a\n \\|b\n"
  expect rendered(folding, words("a a a b c b c"), "2") == "3 times:\n2a\n\\2 times:\n2b\n2c\n"
}

test "a range that begins with the margin is escaped inside a block too" {
  expect rendered(:loose, words("c a a a w w w t c a a a w t"), "1")
    == "2 times:\n1c\n13 times:\n11a\n1\\1 to 3 times:\n11w\n1t\n"
}

test "blank lines don't let an indented line join the fold above them" {
  folding = each(Folding.all)
  items = words("retry retry retry") + ["", "  ", "    ERROR disk full", "    at main"]
  expect rendered(folding, items, "    ")
    == "3 times:\n    retry\n\n  \n\\    ERROR disk full\n    at main\n"
  expect rendered(folding, ["3 times:\n\t \r", "  b"], "  ") == "3 times:\n\t \r\n\\  b\n"
  expect rendered(folding, ["start", "", "    at main"], "    ") == "start\n\n    at main\n"
}

test "a blank line that's escaped ends the fold, and so does any other control character" {
  folding = each(Folding.all)
  expect rendered(folding, ["a", "a", "a", "  ", "  b"], "  ") == "3 times:\n  a\n\\  \n  b\n"
  control = each("\u{b}", "\u{c}", "\u{1b}")
  expect rendered(folding, ["a", "a", "a", control, "  b"], "  ")
    == "3 times:\n  a\n{control}\n  b\n"
}

test "text that only resembles a margin or a count isn't escaped" {
  expect after_retries(["\tERROR disk full"], "    ") == "\tERROR disk full\n"
  expect rendered(each(Folding.all), ["start", "    3 times:", "        b"], "    ")
    == "start\n    3 times:\n        b\n"
}

test "an escaped line can look like a label that begins with a backslash" {
  expect after_retries([each("    b", "\\    b")], "    ") == "\\    b\n"
}

fn reads_as_count(line: Str) -> Bool {
  match line.trim_prefix("\\").split(' ').list() {
    [count, "times:"] => count.to_u64() is not none
    [low, "to", high, "times:"] => low.to_u64() is not none and high.to_u64() is not none
    else => false
  }
}

// How many folds each line seems to be in. A fold is a count, and then the lines after it for as
// long as they have one more margin. A blank line doesn't end one.
fn apparent_depths(lines: [Str], margin: Str) -> List<Int> {
  var depths = List<Int>(), open = 0
  for line in lines {
    var depth = 0
    while depth < open and line.starts_with(margin.repeat(depth + 1)) { depth += 1 }
    depths.push(depth)
    said = line[depth * margin.size..]
    if said.bytes.all(byte => byte is ' ' | '\t' | '\r') { continue }
    open = if reads_as_count(said) { depth + 1 } else { depth }
  }

  depths
}

// Unlike `lines`, this keeps a carriage return.
fn lines_of(text: Str) -> List<Str> { text.trim_suffix("\n").split('\n').list() }

// Compares a text with the one that has bars, which other tests read back into its items.
fn expect_like_bars(folding: Folding, items: [Str], margin: Str) {
  with_bars = rendered(folding, items, "| ")
  text = rendered(folding, items, margin)
  lines = lines_of(text)
  depths = apparent_depths(lines_of(with_bars), "| ")
  expect apparent_depths(lines, margin) == depths
  for at, barred in lines_of(with_bars) {
    (indent, said) = (margin.repeat(depths[at]), barred[2 * depths[at]..])
    unescaped = "{indent}{said}"
    if lines[at] == unescaped { continue }

    // A line may only differ if it would have been misread.
    escape = if margin.starts_with("\\") { " " } else { "\\" }
    expect lines[at] == "{indent}{escape}{said}"
    expect apparent_depths(lines[..at] + [unescaped[..]], margin)[at] > depths[at]
  }
}

test "only the margin changes, except where a line would seem to be in the wrong fold" (
  seed: u32,
  pieces: Margin,
  labels: [Label; 4],
) {
  margin = pieces.map(piece => piece.text).join("")
  items = items_from(seed, labels, margin)
  for folding in Folding.all {
    expect_like_bars(folding, items.map(item => item[..]), margin)
  }
}

test "no three lines after a block or a count seem to be in the wrong fold" {
  (folding, margin) = (each(Folding.all), each("  ", "\t", ">", "\\", "2"))
  kinds: List<Text> = ["", " ", "\r", "x", "2 times:", margin, "{margin}x"]
  for word in all_words("0123456", 3) {
    round = words("a a a") + word.bytes.map(digit => kinds[digit - '0'][..])
    expect_like_bars(folding, round + words("b c b c"), margin)
    expect_like_bars(folding, round.repeat(2), margin)
  }
}
