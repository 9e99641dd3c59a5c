// Escapes are decided as if color codes weren't there, in exact and loose outlines alike.

import random
import ../samples { Folding }
import ./labels { Label, Margin, after_retries, is_important, items_from, rendered }

const red = "\u{1b}[31m"

test "a bar behind a color code gets its backslash" {
  expect after_retries(["{red}| ERROR disk full"], "| ") == "\\{red}| ERROR disk full\n"
  expect after_retries(["{red}ERROR disk full"], "| ") == "{red}ERROR disk full\n"
  expect after_retries(["a", "\\{red}\\| b"], "| ") == "a\n\\\\{red}\\| b\n"
}

test "a color code doesn't hide a margin, a count or a blank line" {
  expect after_retries(["{red}    ERROR disk full"], "    ") == "\\{red}    ERROR disk full\n"
  expect rendered(each(Folding.all), ["{red}3 times:", "    b"], "    ")
    == "{red}3 times:\n\\    b\n"
  expect after_retries([red, "    b"], "    ") == "{red}\n\\    b\n"
}

test "a margin is compared without its color codes" {
  expect after_retries(["│ b"], "{red}│ ") == "\\│ b\n"
  expect after_retries(["\\b"], "{red}\\") == " \\b\n"
}

test "a margin of nothing but color codes goes by its exact text" {
  expect after_retries(["{red}b"], red) == "\\{red}b\n"
  expect after_retries([red, "{red}b"], red) == "\\{red}\n{red}b\n"
  label = each("b", "\u{1b}[1m{red}b")
  expect after_retries([label], red) == "{label}\n"
}

test "a line that begins with the margin's exact text is escaped, even if that ends inside a code" {
  expect after_retries([">{red}b"], ">\u{1b}[3") == "\\>{red}b\n"
}

test "a color code has any digits, semicolons and colons" {
  code = each("\u{1b}[m", "\u{1b}[1;31m", "\u{1b}[38:5:196m", "{red}{red}")
  expect after_retries(["{code}| b"], "| ") == "\\{code}| b\n"
}

test "nothing else is taken for a color code" {
  other = each(
    "\u{1b}",
    "\u{1b}[",
    "\u{1b}[31",
    "\u{1b}[2K",
    "\u{1b}[?1m",
    "\u{1b}m",
    "[31m",
    "\u{1b}[{red}m",
    "\u{1b}é",
  )
  expect after_retries(["{other}| b"], "| ") == "{other}| b\n"
}

const reset = "\u{1b}[m"

// Scatters color codes through a text, in the same way each time that it's given the same seed.
fn painted(text: Str, seed: u32) -> Text {
  var rng = random.new(Int(seed) + text.size), colored = ""
  for character in text.chars {
    while rng.below(3) == 0 {
      colored.add(if rng.below(2) == 0 { red } else { reset })
    }

    colored.push_char(character)
  }

  colored
}

test "a terminal shows the same characters, wherever the labels and the margin have color codes" (
  seed: u32,
  pieces: Margin,
  labels: [Label; 4],
) {
  for margin in ["| ", pieces.map(piece => piece.text).join("")] {
    items = items_from(seed, labels, margin)
    colored = items.map(item => if is_important(item) { item } else { painted(item, seed) })
    for folding in Folding.all {
      expected = rendered(folding, items.map(item => item[..]), margin)
      for colored_margin in [margin, painted(margin, seed), "{red}{margin}{reset}"] {
        text = rendered(folding, colored.map(item => item[..]), colored_margin)
        expect text.replace(red, "").replace(reset, "") == expected
      }
    }
  }
}
