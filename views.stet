// Opens a loose outline's rounds without copying what's inside them. A LooseBlock owns its runs and
// its body, so `LooseBlock.round` has to build those at every depth. A view borrows the outline's
// own block instead, and works out each fact when it's asked for.

part of loose_outline

// Like a LooseEntry.
pub type EntryView = item(Size) | block(BlockView)

// A block as it would be if it had only the runs `from..to`.
pub type BlockView { whole: read LooseBlock, from: Size, to: Size }
  claim @from < @to <= @whole.runs.size

// Returns a view of each of the outline's entries.
pub fn LooseOutline.views(self) -> List<EntryView> { views_of(@entries, @rounds, 0, 1) }

// Returns views of some entries as they would be if there were only the rounds `from..to`.
fn views_of(entries: [LooseEntry], rounds: [Cuts], from: Size, to: Size) -> List<EntryView> {
  proved require lays_out(entries, rounds) and from < to <= rounds.size

  var views = List<EntryView>()
  for i, entry in entries {
    match entry {
      :item(_) => views.push(:item(rounds[from][i]))
      :block(whole) => views.push(:block(BlockView { whole, from, to }))
    }
  }

  views
}

// These give what a LooseEntry's or a LooseBlock's field or method of the same name does.

pub fn EntryView.start(self) -> Size {
  match self {
    :item(at) => at
    :block(block) => block.whole.runs[block.from].start
  }
}

pub fn EntryView.end(self) -> Size {
  match self {
    :item(at) => at + 1
    :block(block) => block.whole.runs[block.from].end
  }
}

pub fn BlockView.runs(self) -> List<LoopRun> {
  proof runs_are_in_order(@whole)
  renumbered(@whole.runs[@from..@to], @first_round())
}

pub fn BlockView.low(self) -> Size { range_of(@whole.runs[@from..@to]).0 }

pub fn BlockView.high(self) -> Size { range_of(@whole.runs[@from..@to]).1 }

pub fn BlockView.body(self) -> List<EntryView> {
  proof runs_are_in_order(@whole)
  views_of(@whole.body, @whole.rounds, @first_round(), @first_round() + @round_count())
}

pub fn BlockView.round_count(self) -> Size {
  proof runs_are_in_order(@whole)
  last = @whole.runs[@to - 1]
  last.first_round + last.count - @first_round()
}

pub fn BlockView.round(self, index: Size) -> List<EntryView> {
  require index < @round_count()

  proof runs_are_in_order(@whole)
  round = @first_round() + index
  views_of(@whole.body, @whole.rounds, round, round + 1)
}

// The index of the view's first round among those of the whole block.
fn BlockView.first_round(self) -> Size { @whole.runs[@from].first_round }
