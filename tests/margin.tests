// How labels and margins are written, in exact and loose outlines. escapes.tests has their escapes.

import refold { fold, fold_loosely }
import sim
import tasks
import ../samples { Folding }
import ./labels { rendered, words }

test "an outline is rendered with a margin for each block" {
  items = words("x b a a a c b a a a c y")
  expect fold(items, item => item, 99).render(at => "{items[at]}{at}")
    == "x0\n2 times:\n| b1\n| 3 times:\n| | a2\n| c5\ny11\n"
  expect fold(words(""), item => item, 99).render(_ => "unused") == ""
}

const retries = "start connect wait wait wait connect wait wait wait done"

test "a line gets the margin once for each block that it's inside" {
  expect rendered(each(Folding.all), words(retries), "    ")
    == "start\n2 times:\n    connect\n    3 times:\n        wait\ndone\n"
  expect rendered(:loose, words("c w w w t c w t c w w t"), "│ ")
    == "3 times:\n│ c\n│ 1 to 3 times:\n│ │ w\n│ t\n"
}

test "no space is added after the margin" {
  expect rendered(each(Folding.all), words("a b a b E a b a b a b"), ">")
    == "2 times:\n>a\n>b\nE\n3 times:\n>a\n>b\n"
}

test "a label keeps its margin, however many lines it has" {
  result = fold(words("a a a"), item => item, 99)
  expect result.render(_ => "") == "3 times:\n| \n"
  expect result.render(_ => "one\n") == "3 times:\n| one\n"
  expect result.render(_ => "one\ntwo") == "3 times:\n| one\n| two\n"
}

test "each line of a label gets the margin" {
  x = "retry\nno answer"
  expect rendered(each(Folding.all), [x, x, x, "y"], "\t") == "3 times:\n\tretry\n\tno answer\ny\n"
}

test "a label is split at line feeds alone, and only its last one is dropped" {
  items = List<Str>.filled(3, "one\r\ntwo\n\n") + List<Str>.filled(3, "10%\r20%")
  expected = "3 times:\n| one\r\n| two\n| \n3 times:\n| 10%\r20%\n"
  expect fold(items, item => item, 20).render(at => items[at]) == expected
  expect fold_loosely(items, item => item, 20).render(at => items[at]) == expected
}

test "a label is asked for once for each item that's shown, in order" {
  items = words("x c w w w t c w w w t y")
  var asked = List<Size>()
  _ = fold(items, item => item, 20).render(at => noted(edit asked, at))
  expect replace(edit asked, []) == [0, 1, 2, 5, 11]
  _ = fold_loosely(items, item => item, 20).render(at => noted(edit asked, at))
  expect asked == [0, 1, 2, 5, 11]
}

fn noted(edit asked: List<Size>, at: Size) -> Text {
  asked.push(at)
  "{at}"
}

test "the margin is a bar and a space unless one is given" {
  items = words(retries)
  expected = "start\n2 times:\n| connect\n| 3 times:\n| | wait\ndone\n"
  expect fold(items, item => item, 20).render(at => items[at]) == expected
  expect fold_loosely(items, item => item, 20).render(at => items[at]) == expected
  expect rendered(each(Folding.all), items, "| ") == expected
}

test "an outline with no block has no margin" {
  folding = each(Folding.all)
  expect rendered(folding, words("a b c"), "  ") == "a\nb\nc\n"
  expect rendered(folding, [], "  ") == ""
}

test "a margin that's empty or holds a line feed panics" {
  sim.allow_panics(1)
  (folding, margin) = (each(Folding.all), each("", ">\n", "\n", "a\nb"))
  text = each("a b c", "a a a", "")
  expect tasks.isolated(() => rendered(folding, words(text), margin)) fails tasks.StopReport {
    reason: :panic,
    ..,
  }
}
