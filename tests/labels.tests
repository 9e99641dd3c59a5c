// What the tests of margins, escapes and colors share.

import random
import refold { fold, fold_loosely }
import ../samples { Folding, looping_word }

pub fn is_important(item: Str) -> Bool { item == "E" or item.contains("ERROR") }

// Each item is its own key and label.
pub fn rendered(folding: Folding, items: [Str], margin: Str) -> Text {
  match folding {
    :exact => fold(items, item => item, 20, 2, is_important).render(at => items[at], margin)
    :loose => fold_loosely(items, item => item, 20, 2, is_important).render(at => items[at], margin)
  }
}

pub fn words(text: Str) -> List<Str> { text.words().list() }

// What's written for some labels that come straight after a block.
pub fn after_retries(labels: [Str], margin: Str) -> Text {
  text = rendered(each(Folding.all), words("retry retry retry") + labels, margin)
  text.strip_prefix("3 times:\n{margin}retry\n") else panic("the block is missing")
}

// What margins and labels are made of: all that `render` writes itself, and some that it doesn't.
pub table Piece   | text: Str {
  bar             | "|"
  space           | " "
  backslash       | "\\"
  digit           | "2"
  count           | "2 times:"
  range           | "1 to 2 times:"
  letter          | "x"
  box_line        | "│"
  tab             | "\t"
  carriage_return | "\r"
}

pub type Margin = List<Piece> where 1 <= it.size <= 2

// A piece that's none stands for the margin.
pub type Line = List<Piece?> where it.size <= 3
pub type Label = List<Line> where 1 <= it.size <= 3

pub fn text_of(line: Line, margin: Str) -> Text {
  line.map(piece => piece?.text else margin).join("")
}

// Loops of items that have these labels.
pub fn items_from(seed: u32, labels: [Label], margin: Str) -> List<Text> {
  texts = labels.map(label => label.map(line => text_of(line, margin) + "\n").join(""))

  var rng = random.new(seed)
  looping_word(edit rng).bytes.map(letter => if letter == 'A' { "E" } else { texts[letter - 'a'] })
}
