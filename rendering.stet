// Writes the text of an outline, exact or loose: its counts, its margins and its escapes. Each kind
// of outline walks its own entries, and has a Writer write each one.
//
// Nothing may read the text while it grows, since in JavaScript that copies all of it. So a line's
// escape is decided before it's written.
//
// What runs for every line is `inline`, just for speed. Most lines are short and need no escape, so
// the calls would add up to a fifth to their time.

import ./colors { may_have_colors, starts_alike, without_colors }

pub const default_margin = "| "

pub fn is_margin(text: Str) -> Bool { not text.is_empty() and not text.has('\n') }

// A margin as it's written, and as a terminal shows it.
type Margin { text: Str, visible: Text }
  claim not @text.is_empty()

  // An escape has to differ from how both of those begin, but is chosen by `visible` alone. This is
  // why that's enough, and the proofs of the escapes need it.
  claim starts_alike(@text, @visible)

// One line, as it's written and as a terminal shows it.
type Line { text: Str, visible: Str }

inline fn Line.uncolored(text: Str) -> Line { Line { text, visible: text } }

// Builds an outline's text from its entries, which it's given in order.
pub type Writer {
  margin: Margin,
  text: Text = "",

  // The margin, once for each block that's open.
  indent: Text = "",

  // Whether the line above ends a block, or would pass for the count of one. Blank lines are passed
  // over, unless they're escaped.
  follows_fold: Bool = false,
}

pub fn Writer.new(margin: Str) -> Writer {
  proved require is_margin(margin)

  Writer { margin: Margin { text: margin, visible: without_colors(margin) } }
}

pub fn Writer.into_text(take self) -> Text { take @text }

// Adds a block's count, or its range if the count varies. Its body comes next, up to `close_block`.
pub inline fn Writer.open_block(edit self, low: Size, high: Size) {
  count = if low < high { "{low} to {high} times:" } else { "{high} times:" }
  escape = @margin_escape(Line.uncolored(count))
  add_line(edit @text, @indent, escape, count)
  @indent.add(@margin.text)
  @follows_fold = false
}

pub inline fn Writer.close_block(edit self) {
  @indent.truncate(@indent.trim_suffix(@margin.text).size)
  @follows_fold = true
}

// Adds each line of an item's label.
pub inline fn Writer.add_label(edit self, label: Str) {
  for text in label.trim_suffix("\n").split('\n') {
    visible: Str = if may_have_colors(text) { without_colors(text) } else { text }
    escape = @label_escape(Line { text, visible })
    add_line(edit @text, @indent, escape, text)
    @follows_fold =
      looks_like_count(visible) or (@follows_fold and escape.is_empty() and is_blank(visible))
  }
}

// This isn't a method, since a string that's added to a field is built first and then copied.
// Adding an empty escape takes time too.
inline fn add_line(edit text: Text, indent: Str, escape: Str, line: Str) {
  if escape.is_empty() {
    text.add("{indent}{line}\n")
  } else {
    text.add("{indent}{escape}{line}\n")
  }
}

// Returns all that goes between the margins of a label's line and its text.
inline fn Writer.label_escape(self, line: Line) -> Str {
  from constants

  // After a fold, no line seems to have one margin too many.
  claim if @follows_fold { not seems_indented(result, line, @margin) }

  // Apart from a bar's backslash, a line is only escaped if it would have seemed to.
  spec bar_escape = if begins_with_bar(line.visible) { "\\" } else { "" }
  claim result == bar_escape or (@follows_fold and seems_indented(bar_escape, line, @margin))

  if begins_with_bar(line.visible) {
    // Its backslash can make a line begin with the margin.
    joins_fold = @follows_fold
      and @margin.visible.starts_with("\\")
      and Line { text: "\\{line.text}", visible: "\\{line.visible}" }.begins_with(@margin)
    return if joins_fold { " \\" } else { "\\" }
  }

  @margin_escape(line)
}

// The same for a line that doesn't begin with a bar, such as a count.
inline fn Writer.margin_escape(self, line: Line) -> Str {
  from constants
  claim if @follows_fold { not seems_indented(result, line, @margin) }
  claim result == "" or (@follows_fold and seems_indented("", line, @margin))

  if not @follows_fold or not line.begins_with(@margin) { return "" }
  if @margin.visible.starts_with("\\") { " " } else { "\\" }
}

// Whether a line begins with the margin, either exactly or on a terminal.
inline fn Line.begins_with(self, margin: Margin) -> Bool {
  @text.starts_with(margin.text)
    or (not margin.visible.is_empty() and @visible.starts_with(margin.visible))
}

// A bar that's already behind backslashes counts, so it gets one more. With the default margin,
// that keeps different lines different. With another, an escaped line can look like a label that
// begins with a backslash.
inline fn begins_with_bar(line: Str) -> Bool { line.get(line.skip(0, backslash)) == '|' }

const backslash = ascii_set("\\")
const blanks = ascii_set(" \t\r")

fn is_blank(line: Str) -> Bool { line.skip(0, blanks) == line.size }

// A real count line can be behind a backslash too, if the margin begins with a digit.
inline fn looks_like_count(line: Str) -> Bool {
  line.strip_suffix(" times:") is some(counts) and is_count_or_range(counts.trim_prefix("\\"))
}

fn is_count_or_range(text: Str) -> Bool {
  (low, high) = text.cut_text(" to ")
  low.to_u64() is not none and (high else low).to_u64() is not none
}

// Whether a line with this escape before it begins with the margin, exactly or on a terminal.
spec fn seems_indented(escape: Str, line: Line, margin: Margin) -> Bool {
  margin.text.bytes.is_prefix_of(escape.bytes + line.text.bytes)
    or (not margin.visible.is_empty()
      and margin.visible.bytes.is_prefix_of(escape.bytes + line.visible.bytes))
}
