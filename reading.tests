// Reads a text that has the default margin, as a person would. It shares no code with the package.

// A line, and the lines behind a bar that follow it, without that bar.
data Section { line: Str, body: List<Str> }

fn sections_of(lines: [Str]) -> List<Section> {
  var sections = List<Section>()
  for line in lines {
    if line.strip_prefix("| ") is some(inner) {
      expect not sections.is_empty()
      sections[sections.size - 1].body.push(inner)
    } else {
      expect not line.starts_with("|")
      sections.push(Section { line, body: [] })
    }
  }

  sections
}

// Returns an exact outline's labels, with each block said as often as its count tells. A backslash
// is dropped where it keeps a bar from being a margin.
pub fn read_out(lines: [Str]) -> List<Text> {
  var said = List<Text>()
  for section in sections_of(lines) {
    Section { line, body } = section
    if body.is_empty() {
      (before, after_bar) = line.cut('|')
      is_escaped = after_bar is not none and before.bytes.all(byte => byte == '\\')
      said.push(if is_escaped { line[1..] } else { line })
    } else {
      count = line.strip_suffix(" times:")?.to_int() else panic("a block has no count")
      for _ in 0..count { said.append(read_out(body)) }
    }
  }

  said
}

// Returns an outline of letters, written as in `3(c1-3(w)t)`.
pub fn read_back(lines: [Str]) -> Text {
  var text = ""
  for section in sections_of(lines) {
    Section { line, body } = section
    if line.strip_suffix(" times:") is some(count) {
      text.add("{count.replace(" to ", "-")}({read_back(body)})")
    } else {
      expect body.is_empty()
      text.add(line)
    }
  }

  text
}
