// The outline that folding gives. It holds positions in the caller's list, and no items.

import ./choice { Limits, choose_repeats }

// A single item, by its position, or a counted block.
pub type Entry = item(Size) | block(Block)

// `count` repetitions of `unit` items, back to back from position `start`. `body` is the outline of
// the first repetition.
pub type Block {
  pub readonly start: Size,
  pub readonly unit: Size,
  pub readonly count: Size,
  pub readonly body: List<Entry>,
}

// The outline of a list that has `size` items.
pub type Outline { pub readonly size: Size, pub readonly entries: List<Entry> }

Block is Equal
Outline is Equal

// The position of an entry's first item.
pub fn Entry.start(self) -> Size {
  match self {
    :item(at) => at
    :block(block) => block.start
  }
}

// The position after an entry's last item.
pub fn Entry.end(self) -> Size {
  match self {
    :item(at) => at + 1
    :block(block) => block.end()
  }
}

// The position after the last repetition.
pub fn Block.end(self) -> Size { @start + @unit * @count }

// Returns the outline of one repetition, counting from 0, as a viewer needs when a fold is opened.
// It's the body, with that repetition's positions.
pub fn Block.repetition(self, index: Size) -> List<Entry> {
  require index < @count

  shifted(@body, index * @unit)
}

fn shifted(entries: [Entry], distance: Size) -> List<Entry> {
  entries.map(entry => match entry {
    :item(at) => Entry.item(at + distance)
    :block(block) => Entry.block(Block {
      ..block,
      start: block.start + distance,
      body: shifted(block.body, distance),
    })
  })
}

// Returns the outline of some ids, in which equal ids stand for items that may be folded together.
pub fn outline_of(ids: [Size], limits: Limits) -> Outline {
  Outline { size: ids.size, entries: entries_of(ids, 0, ids.size, limits) }
}

// A body is at most half as long as its block, so this recursion is shallow, and all the searches
// inside blocks take no longer than the first one.
fn entries_of(ids: [Size], start: Size, end: Size, limits: Limits) -> List<Entry> {
  var entries = List<Entry>(), next = start
  for repeat in choose_repeats(ids[start..end], limits) {
    first = start + repeat.start
    for at in next..first { entries.push(:item(at)) }
    body = entries_of(ids, first, first + repeat.unit, limits)
    entries.push(:block(Block { start: first, unit: repeat.unit, count: repeat.count, body }))
    next = start + repeat.end()
  }

  for at in next..end { entries.push(:item(at)) }
  entries
}

// Writes every block out in full. For each original position, the result has the position of the
// item that the outline shows in its place, which has the same key.
pub fn Outline.expand(self) -> List<Size> {
  var shown = List<Size>()
  add_expansion(edit shown, @entries)
  shown
}

fn add_expansion(edit shown: List<Size>, entries: [Entry]) {
  for entry in entries {
    match entry {
      :item(at) => shown.push(at)
      :block(block) => {
        add_expansion(edit shown, block.body)
        for at in block.start + block.unit..block.end() { shown.push(shown[at - block.unit]) }
      }
    }
  }
}

// Returns, in order, every original position that's shown by the same line as `position`. For an
// item in a block, that's one in each repetition of each block around it.
pub fn Outline.positions_of(self, position: Size) -> List<Size> {
  require position < @size

  positions_in(@entries, position)
}

fn positions_in(entries: [Entry], position: Size) -> List<Size> {
  holder = entries.partition_point(entry => entry.end() <= position)
  :block(block) = entries[holder] else return [position]
  in_first = positions_in(block.body, block.start + (position - block.start) % block.unit)
  var positions = List<Size>()
  for index in 0..block.count {
    for at in in_first { positions.push(at + index * block.unit) }
  }

  positions
}

// Returns the outline as text, with a line for each item and each block's count. `label` gives the
// text of the item at a position. A label of several lines has each of them indented.
pub fn Outline.render(self, label: fn(Size) -> Text) -> Text {
  var text = ""
  add_lines(edit text, @entries, "", label)
  text
}

fn add_lines(edit text: Text, entries: [Entry], margin: Str, label: fn(Size) -> Text) {
  for entry in entries {
    match entry {
      :item(at) => for line in label(at).trim_suffix("\n").split('\n') {
        text.add("{margin}{line}\n")
      }
      :block(block) => {
        text.add("{margin}{block.count} times:\n")
        add_lines(edit text, block.body, "{margin}| ", label)
      }
    }
  }
}
