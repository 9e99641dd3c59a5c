// Opens a loose outline's rounds without copying what's inside them. A LooseBlock owns its runs and
// its body, so `LooseBlock.round` has to build those at every depth. A view borrows the outline's
// own block instead, and works out each fact when it's asked for.

part of loose_outline

// Like a LooseEntry.
pub type EntryView = item(Size) | block(BlockView)

// A block as it would be if it had only the runs `from..to`.
pub type BlockView { whole: read LooseBlock, from: Size, to: Size }
  claim @from < @to <= @whole.runs.size

// Returns a view of each of the outline's entries.
pub fn LooseOutline.views(self) -> List<EntryView> {
  claim are_views_of(result, @entries)

  prove every entry in @entries {
    if entry is :block(block) { is_narrowed_from(block, block, 0, block.runs.size) }
  } by {
    if entry is :block(whole) { is_narrowed_from_itself(whole) }
  }

  views_of(@entries, @rounds, 0, 1)
}

// Returns views of some entries as they would be if there were only the rounds `from..to`.
fn views_of(entries: [LooseEntry], rounds: [Bounds], from: Size, to: Size) -> List<EntryView> {
  proved require lays_out(entries, rounds) and from < to <= rounds.size
  claim result.size == entries.size and every i, entry in entries {
    match entry {
      :item(_) => result[i] is :item(at) and at == rounds[from][i]
      :block(whole) => result[i] is :block(block)
        and block.whole == whole
        and block.from == from
        and block.to == to
    }
  }

  var views = List<EntryView>()
  for i, entry in entries {
    match entry {
      :item(_) => views.push(:item(rounds[from][i]))
      :block(whole) => views.push(:block(BlockView { whole, from, to }))
    }
  }

  views
}

// These give what a LooseEntry's or a LooseBlock's field or method of the same name does.

pub fn EntryView.start(self) -> Size {
  claim every entry: LooseEntry {
    if @is_view_of(entry) { result == start_of(entry) }
  }

  match self {
    :item(at) => at
    :block(block) => block.whole.runs[block.from].start
  }
}

pub fn EntryView.end(self) -> Size {
  claim every entry: LooseEntry {
    if @is_view_of(entry) { result == end_of(entry) }
  }

  match self {
    :item(at) => at + 1
    :block(block) => block.whole.runs[block.from].end
  }
}

pub fn BlockView.runs(self) -> List<LoopRun> {
  claim every block: LooseBlock {
    if @is_view_of(block) { result == block.runs }
  }

  renumbered(@whole.runs[@from..@to], @first_round())
}

pub fn BlockView.low(self) -> Size {
  claim every block: LooseBlock {
    if @is_view_of(block) { result == block.low }
  }

  range_of(@whole.runs[@from..@to]).0
}

pub fn BlockView.high(self) -> Size {
  claim every block: LooseBlock {
    if @is_view_of(block) { result == block.high }
  }

  range_of(@whole.runs[@from..@to]).1
}

pub fn BlockView.body(self) -> List<EntryView> {
  claim every block: LooseBlock {
    if @is_view_of(block) { are_views_of(result, block.body) }
  }

  proof runs_are_in_order(@whole)
  views_of(@whole.body, @whole.rounds, @first_round(), @first_round() + @round_count())
}

pub fn BlockView.round_count(self) -> Size {
  claim every block: LooseBlock {
    if @is_view_of(block) { result == block.round_count() }
  }

  last = @whole.runs[@to - 1]
  last.first_round + last.count - @first_round()
}

pub fn BlockView.round(self, index: Size) -> List<EntryView> {
  require index < @round_count()
  claim every block: LooseBlock, opened: [LooseEntry] {
    if @is_view_of(block) and is_narrowed(opened, block, index, index + 1) {
      are_views_of(result, opened)
    }
  } by {
    narrowing_twice(opened, block, @whole, @from, @to, index, index + 1)
  }

  proof runs_are_in_order(@whole)
  round = @first_round() + index
  views_of(@whole.body, @whole.rounds, round, round + 1)
}

// The index of the view's first round among those of the whole block.
fn BlockView.first_round(self) -> Size { @whole.runs[@from].first_round }

// The claims above are written in terms of these definitions.

pub spec fn are_views_of(views: [EntryView], entries: [LooseEntry]) -> Bool {
  views.size == entries.size and every i, entry in entries { views[i].is_view_of(entry) }
}

pub spec fn EntryView.is_view_of(self, entry: LooseEntry) -> Bool {
  match self {
    :item(at) => entry is :item(same) and at == same
    :block(viewed) => entry is :block(block) and viewed.is_view_of(block)
  }
}

pub spec fn BlockView.is_view_of(self, block: LooseBlock) -> Bool {
  is_narrowed_from(block, @whole, @from, @to)
}

// Whether a block is another, at every depth, with just what's in the runs `from..to`.
spec fn is_narrowed_from(kept: LooseBlock, whole: LooseBlock, from: Int, to: Int) -> Bool {
  0 <= from < to <= whole.runs.size
    and is_renumbered(kept.runs, whole.runs[from..to], whole.runs[from].first_round)
    and has_rounds_of(kept, whole, from, to)
    and is_narrowed(kept.body, whole, whole.runs[from].first_round, rounds_before(whole.runs, to))
}
