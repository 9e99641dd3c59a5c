// Renders exact and loose outlines with a margin of the caller's choosing.

import refold { fold, fold_loosely }
import sim
import tasks

type Folding = exact | loose

// Each item is its own key and label, and `E` is important.
fn rendered(folding: Folding, items: [Str], margin: Str) -> Text {
  match folding {
    :exact => fold(items, item => item, 20, 2, item => item == "E").render(at => items[at], margin)
    :loose =>
      fold_loosely(items, item => item, 20, 2, item => item == "E").render(at => items[at], margin)
  }
}

fn words(text: Str) -> List<Str> { text.words().list() }

const retries = "start connect wait wait wait connect wait wait wait done"

test "a line gets the margin once for each block that it's inside" {
  expect rendered(each(Folding.all), words(retries), "    ")
    == "start\n2 times:\n    connect\n    3 times:\n        wait\ndone\n"
  expect rendered(:loose, words("c w w w t c w t c w w t"), "│ ")
    == "3 times:\n│ c\n│ 1 to 3 times:\n│ │ w\n│ t\n"
}

test "no space is added after the margin" {
  expect rendered(each(Folding.all), words("a b a b E a b a b a b"), ">")
    == "2 times:\n>a\n>b\nE\n3 times:\n>a\n>b\n"
}

test "each line of a label gets the margin" {
  x = "retry\nno answer"
  expect rendered(each(Folding.all), [x, x, x, "y"], "\t") == "3 times:\n\tretry\n\tno answer\ny\n"
}

test "the margin is a bar and a space unless one is given" {
  items = words(retries)
  expected = "start\n2 times:\n| connect\n| 3 times:\n| | wait\ndone\n"
  expect fold(items, item => item, 20).render(at => items[at]) == expected
  expect fold_loosely(items, item => item, 20).render(at => items[at]) == expected
  expect rendered(each(Folding.all), items, "| ") == expected
}

test "an outline with no block has no margin" {
  folding = each(Folding.all)
  expect rendered(folding, words("a b c"), "  ") == "a\nb\nc\n"
  expect rendered(folding, [], "  ") == ""
}

test "a label's bars are written the same whatever the margin" {
  expect rendered(each(Folding.all), ["a | b", "| c", "a | b", "| c", "\\| d"], "  ")
    == "2 times:\n  a | b\n  \\| c\n\\\\| d\n"
}

test "a margin that's empty or holds a line feed panics" {
  sim.allow_panics(1)
  (folding, margin) = (each(Folding.all), each("", ">\n", "\n", "a\nb"))
  text = each("a b c", "a a a", "")
  expect tasks.isolated(() => rendered(folding, words(text), margin)) fails tasks.StopReport {
    reason: :panic,
    ..,
  }
}
