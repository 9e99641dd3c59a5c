// Color codes, which a terminal doesn't show. Each is the escape character, `[`, any digits,
// semicolons and colons, and `m`.

const opening = "\u{1b}["
const parameters = ascii_set("0123456789;:")

// A quick test, which saves copying a line that has none.
pub inline fn may_have_colors(text: Str) -> Bool { text.has('\u{1b}') }

pub fn without_colors(text: Str) -> Text {
  claim starts_alike(text, result)

  var visible = "", rest = text
  while rest.cut_text(opening) is (before, some(after)) {
    decreases rest.size

    visible.add(before)
    if after.trim_start_chars(parameters).strip_prefix("m") is some(after_code) {
      rest = after_code
    } else {
      visible.add(opening)
      rest = after
    }
  }

  visible.add(rest)
  visible
}

// Whether a text's first byte is still there, unless it could begin a color code.
pub spec fn starts_alike(text: Str, visible: Str) -> Bool {
  text.is_empty() or text[0] == '\u{1b}' or visible.get(0) == text[0]
}
