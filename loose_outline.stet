// The outline that loose folding gives. A block's rounds can differ in size, so it keeps the
// positions of each one, where an exact block works them out.

import ./outline { add_label }

// A single item, by the first position that its line stands for, or a counted block.
pub type LooseEntry = item(Size) | block(LooseBlock)

// One time that a loop ran: `count` rounds, which cover the positions `start..end`. `first_round`
// is the number of rounds that its block has in earlier runs.
pub data LoopRun { start: Size, end: Size, count: Size, first_round: Size }

// A loop, and each time that it ran. That's once for each round of the block around it, or just
// once if there's none. `low` and `high` are the least and the greatest of those runs' counts.
pub type LooseBlock {
  pub readonly runs: List<LoopRun>,
  pub readonly low: Size,
  pub readonly high: Size,
  pub readonly body: List<LooseEntry>,
  rounds: List<Cuts>,
}

// The loose outline of a list that has `size` items. It's laid out like a single round.
pub type LooseOutline {
  pub readonly size: Size,
  pub readonly entries: List<LooseEntry>,
  rounds: List<Cuts>,
}

// Where each entry starts in one round, and then where the last one ends.
type Cuts = List<Size>

LooseBlock is Equal
LooseOutline is Equal

// A run of a loop whose body isn't known yet.
pub data PlannedRun { start: Size, count: Size }

pub fn plan_of(run: LoopRun) -> PlannedRun { PlannedRun { start: run.start, count: run.count } }

// Panics unless the entries cover `0..size` in order.
pub fn outline_from(take entries: List<LooseEntry>, size: Size) -> LooseOutline {
  cuts = cuts_of(entries, 0, 0)
  if cuts[entries.size] != size or not has_runs(entries, 1) { panic("the entries don't fit") }
  LooseOutline { size, entries, rounds: [cuts] }
}

// Panics unless the runs are in order, and each inner block has a run in its place in each round.
pub fn block_from(planned: [PlannedRun], take body: List<LooseEntry>) -> LooseBlock {
  var runs = List<LoopRun>(), rounds = List<Cuts>(), end: Size = 0
  for run in planned {
    if run.start < end or run.count == 0 { panic("a run is empty or out of order") }
    first_round = rounds.size
    end = add_rounds(edit rounds, body, run)
    runs.push(LoopRun { start: run.start, end, count: run.count, first_round })
  }

  if body.is_empty() or not has_runs(body, rounds.size) { panic("the body doesn't fit") }
  counts = runs.map(run => run.count)
  low = counts.min() else panic("a block has no runs")
  high = counts.max() else panic("a block has no runs")
  LooseBlock { runs, low, high, body, rounds }
}

// Adds a run's rounds, back to back, and returns where they end.
fn add_rounds(edit rounds: List<Cuts>, body: [LooseEntry], run: PlannedRun) -> Size {
  var end = run.start
  for _ in 0..run.count {
    cuts = cuts_of(body, rounds.size, end)
    end = cuts[body.size]
    rounds.push(cuts)
  }

  end
}

fn cuts_of(entries: [LooseEntry], round: Size, start: Size) -> Cuts {
  var cuts = List.filled(entries.size + 1, start)
  for i, entry in entries {
    match entry {
      :item(at) => {
        if round == 0 and at != cuts[i] { panic("an item is out of place") }
        cuts[i + 1] = cuts[i] + 1
      }
      :block(block) => {
        if block.runs[round].start != cuts[i] { panic("a run is out of place") }
        cuts[i + 1] = block.runs[round].end
      }
    }
  }

  cuts
}

fn has_runs(entries: [LooseEntry], count: Size) -> Bool {
  entries.all(entry => if entry is :block(block) { block.runs.size == count } else { true })
}

// The position of an entry's first item.
pub fn LooseEntry.start(self) -> Size {
  match self {
    :item(at) => at
    :block(block) => block.runs[0].start
  }
}

// The position after an entry's last item. Inside a block, that's in the first round.
pub fn LooseEntry.end(self) -> Size {
  match self {
    :item(at) => at + 1
    :block(block) => block.runs[0].end
  }
}

// The number of rounds in all of a block's runs together.
pub fn LooseBlock.round_count(self) -> Size { @rounds.size }

// Returns the outline of one round, counting from 0 through all of the block's runs. It's the body,
// with that round's positions and counts, so each of its own blocks has a single run.
pub fn LooseBlock.round(self, index: Size) -> List<LooseEntry> {
  require index < @round_count()

  narrowed(self, index, index + 1)
}

// Returns a block's body as it would be if the block had only the rounds `from..to`.
fn narrowed(block: LooseBlock, from: Size, to: Size) -> List<LooseEntry> {
  var entries = List<LooseEntry>()
  for i, entry in block.body {
    match entry {
      :item(_) => entries.push(:item(block.rounds[from][i]))
      :block(inner) => {
        last = inner.runs[to - 1]
        body = narrowed(inner, inner.runs[from].first_round, last.first_round + last.count)
        entries.push(:block(block_from(inner.runs[from..to].map(plan_of), body)))
      }
    }
  }

  entries
}

// Writes every block out in full. For each original position, the result has the position of the
// item that the outline shows in its place, which has the same key.
pub fn LooseOutline.expand(self) -> List<Size> {
  var shown = List<Size>()
  add_expansion(edit shown, @entries, 0)
  shown
}

fn add_expansion(edit shown: List<Size>, entries: [LooseEntry], round: Size) {
  for entry in entries {
    match entry {
      :item(at) => shown.push(at)
      :block(block) => {
        run = block.runs[round]
        for inner in run.first_round..run.first_round + run.count {
          add_expansion(edit shown, block.body, inner)
        }
      }
    }
  }
}

// Returns, in order, every original position that's shown by the same line as `position`. For an
// item in a block, that's one in each of the block's rounds.
pub fn LooseOutline.positions_of(self, position: Size) -> List<Size> {
  require position < @size

  positions_in(@entries, @rounds, position)
}

fn positions_in(entries: [LooseEntry], rounds: [Cuts], position: Size) -> List<Size> {
  round = rounds.partition_point(cuts => cuts[entries.size] <= position)
  holder = rounds[round].partition_point(cut => cut <= position) - 1
  match entries[holder] {
    :item(_) => rounds.map(cuts => cuts[holder])
    :block(block) => positions_in(block.body, block.rounds, position)
  }
}

// Returns the outline as text, as `Outline.render` does. A count that varies is written as a range.
pub fn LooseOutline.render(self, label: fn(Size) -> Text) -> Text {
  var text = ""
  add_lines(edit text, @entries, "", label)
  text
}

fn add_lines(edit text: Text, entries: [LooseEntry], margin: Str, label: fn(Size) -> Text) {
  for entry in entries {
    match entry {
      :item(at) => add_label(edit text, label(at), margin)
      :block(block) => {
        range = if block.low < block.high { "{block.low} to " } else { "" }
        text.add("{margin}{range}{block.high} times:\n")
        add_lines(edit text, block.body, "{margin}| ", label)
      }
    }
  }
}
