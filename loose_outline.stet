// The outline that loose folding gives. A block's rounds can differ in size, so it keeps the
// positions of each one, where an exact block works them out.

part views, proofs/loose_outline, proofs/views

import ./rendering { Writer, default_margin, is_margin }

// A single item, by the first position that its line stands for, or a counted block.
pub type LooseEntry = item(Size) | block(LooseBlock)

// One time that a loop ran: `count` rounds, which cover the positions `start..end`. `first_round`
// is the number of rounds that its block has in earlier runs.
pub data LoopRun { start: Size, end: Size, count: Size, first_round: Size }

// A loop, and each time that it ran. That's once for each round of the block around it, or just
// once if there's none. `low` and `high` are the least and the greatest of those runs' counts.
pub type LooseBlock {
  pub readonly runs: List<LoopRun>,
  pub readonly low: Size,
  pub readonly high: Size,
  pub readonly body: List<LooseEntry>,
  rounds: List<Bounds>,
}
  claim not @body.is_empty() and lays_out(@body, @rounds)
  claim groups(@runs, @rounds, @body.size) and @runs.size >= 1
  claim every run in @runs { @low <= run.count <= @high }
  claim (any run in @runs { run.count == @low }) and any run in @runs { run.count == @high }

// The loose outline of a list that has `size` items. It's laid out like a single round.
pub type LooseOutline {
  pub readonly size: Size,
  pub readonly entries: List<LooseEntry>,
  rounds: List<Bounds>,
}
  claim lays_out(@entries, @rounds) and @rounds.size == 1
  claim @rounds[0][0] == 0 and @rounds[0][@entries.size] == @size

// Where each entry starts in one round, and then where the last one ends.
type Bounds = List<Size>

LooseBlock is Equal
LooseOutline is Equal

// A run of a loop whose body isn't known yet.
pub data PlannedRun { start: Size, count: Size }

pub fn plan_of(run: LoopRun) -> PlannedRun { PlannedRun { start: run.start, count: run.count } }

// Panics unless the entries cover `0..size` in order.
pub fn outline_from(take entries: List<LooseEntry>, size: Size) -> LooseOutline {
  claim result.entries == old entries and result.size == size

  bounds = bounds_of(entries, 0, 0)
  if bounds[entries.size] != size or not has_runs(entries, 1) { panic("the entries don't fit") }
  LooseOutline { size, entries, rounds: [bounds] }
}

// Panics unless the entries cover `0..size` in order.
pub fn check_tiling(entries: [LooseEntry], size: Size) {
  claim tiles(entries, 0, size)

  var next: Size = 0
  for entry in entries {
    if entry.start() != next { panic("an entry is out of place") }
    next = entry.end()
  }

  if next != size or not has_runs(entries, 1) { panic("the entries don't fit") }
}

// Panics unless the runs are in order, and each inner block has a run in its place in each round.
pub fn block_from(planned: [PlannedRun], take body: List<LooseEntry>) -> LooseBlock {
  claim result.body == old body and result.runs[0].start == planned[0].start

  if body.is_empty() or planned.is_empty() { panic("a block is empty") }
  var runs = List<LoopRun>(), rounds = List<Bounds>(), end: Size = 0
  for done, run in planned {
    invariant runs.size == done and if done > 0 { runs[0].start == planned[0].start }

    if run.start < end or run.count == 0 { panic("a run is empty or out of order") }
    first_round = rounds.size
    end = add_rounds(edit rounds, body, run)
    runs.push(LoopRun { start: run.start, end, count: run.count, first_round })
  }

  if not has_runs(body, rounds.size) { panic("the body doesn't fit") }
  with_range(runs, body, rounds)
}

fn with_range(
  take runs: List<LoopRun>,
  take body: List<LooseEntry>,
  take rounds: List<Bounds>,
) -> LooseBlock {
  proved require not body.is_empty() and lays_out(body, rounds)
  proved require groups(runs, rounds, body.size) and runs.size >= 1
  claim result.runs == old runs and result.body == old body and result.rounds == old rounds

  (low, high) = range_of(runs)
  LooseBlock { runs, low, high, body, rounds }
}

// Returns the least and the greatest count.
fn range_of(runs: [LoopRun]) -> (Size, Size) {
  proved require runs.size >= 1
  claim every run in runs { result.0 <= run.count <= result.1 }
  claim (any run in runs { run.count == result.0 }) and any run in runs { run.count == result.1 }

  var low = runs[0].count, high = low
  for run in runs {
    low = min(low, run.count)
    high = max(high, run.count)
  }

  (low, high)
}

// Adds a run's rounds, back to back, and returns where they end.
fn add_rounds(edit rounds: List<Bounds>, body: [LooseEntry], run: PlannedRun) -> Size {
  proved require not body.is_empty() and run.count >= 1 and fills_each(body, rounds)
  proved require if not rounds.is_empty() { rounds[rounds.size - 1][body.size] <= run.start }
  claim fills_each(body, rounds) and (old rounds).is_prefix_of(rounds)
  claim rounds.size == old rounds.size + run.count
  claim are_back_to_back(rounds, body.size, old rounds.size, run.count, run.start, result)

  var end = run.start
  for done in 0..run.count {
    invariant if done == 0 {
      end == run.start
    } else {
      are_back_to_back(rounds, body.size, old rounds.size, done, run.start, end)
    }

    bounds = bounds_of(body, rounds.size, end)
    end = bounds[body.size]
    rounds.push(bounds)
  }

  end
}

fn bounds_of(entries: [LooseEntry], round: Size, start: Size) -> Bounds {
  claim fills(entries, result, round) and result[0] == start
  claim entries.is_empty() or start < result[entries.size]

  var bounds = List.filled(entries.size + 1, start)
  for i, entry in entries {
    match entry {
      :item(at) => {
        if round == 0 and at != bounds[i] { panic("an item is out of place") }
        bounds[i + 1] = bounds[i] + 1
      }
      :block(block) => {
        if block.runs[round].start != bounds[i] { panic("a run is out of place") }
        bounds[i + 1] = block.runs[round].end
      }
    }
  }

  bounds
}

fn has_runs(entries: [LooseEntry], count: Size) -> Bool {
  claim result == every entry in entries {
    if entry is :block(block) { block.runs.size == count }
  }

  entries.all(entry => if entry is :block(block) { block.runs.size == count } else { true })
}

// The position of an entry's first item.
pub fn LooseEntry.start(self) -> Size {
  claim result == start_of(self)

  match self {
    :item(at) => at
    :block(block) => block.runs[0].start
  }
}

// The position after an entry's last item. Inside a block, that's in the first round.
pub fn LooseEntry.end(self) -> Size {
  claim result == end_of(self)

  match self {
    :item(at) => at + 1
    :block(block) => block.runs[0].end
  }
}

// The number of rounds in all of a block's runs together.
pub fn LooseBlock.round_count(self) -> Size { @rounds.size }

// Returns the outline of one round, counting from 0 through all of the block's runs. It's the body,
// with that round's positions and counts, so each of its own blocks has a single run.
//
// That's a copy of all that the round holds, at every depth. To open many rounds of a deep outline,
// use `LooseOutline.views`.
pub fn LooseBlock.round(self, index: Size) -> List<LooseEntry> {
  require index < @round_count()
  claim is_narrowed(result, self, index, index + 1)
  claim tiles(result, @round_start(index), @round_end(index))

  narrowed(self, index, index + 1)
}

// Returns a block's body as it would be if the block had only the rounds `from..to`.
fn narrowed(block: LooseBlock, from: Size, to: Size) -> List<LooseEntry> {
  proved require from < to <= block.rounds.size
  claim is_narrowed(result, block, from, to) and lays_out(result, block.rounds[from..to])

  var entries = List<LooseEntry>()
  for i, entry in block.body {
    // Each entry so far is the body's, with just those rounds.
    invariant every j in 0..i { is_narrowed_entry(entries[j], block, j, from, to) }

    match entry {
      :item(_) => entries.push(:item(block.rounds[from][i]))
      :block(inner) => {
        first = inner.runs[from].first_round
        beyond = inner.runs[to - 1].first_round + inner.runs[to - 1].count
        runs = renumbered(inner.runs[from..to], first)
        proof some_runs_group(inner, runs, from, to)
        body = narrowed(inner, first, beyond)
        entries.push(:block(with_range(runs, body, copy inner.rounds[first..beyond])))
      }
    }
  }

  proof narrowed_is_laid_out(entries, block, from, to)
  entries
}

fn renumbered(runs: [LoopRun], first: Size) -> List<LoopRun> {
  proved require every run in runs { run.first_round >= first }
  claim is_renumbered(result, runs, first)

  runs.map(run => LoopRun { ..run, first_round: run.first_round - first })
}

// Writes every block out in full. For each original position, the result has the position of the
// item that the outline shows in its place, which has the same key.
pub fn LooseOutline.expand(self) -> List<Size> {
  claim result.size == @size and every at, line in result { @shows(line, at) }

  var shown = List<Size>()
  add_expansion(edit shown, @entries, @rounds, 0)
  shown
}

fn add_expansion(edit shown: List<Size>, entries: [LooseEntry], rounds: [Bounds], round: Size) {
  proved require lays_out(entries, rounds) and round < rounds.size
  proved require shown.size == rounds[round][0]
  claim shown.size == rounds[round][entries.size] and (old shown).is_prefix_of(shown)
  claim every at in old shown.size..shown.size { shows(entries, rounds, shown[at], at) }

  for i, entry in entries {
    invariant shown.size == rounds[round][i] and (old shown).is_prefix_of(shown)

    match entry {
      :item(at) => shown.push(at)
      :block(block) => {
        run = block.runs[round]
        for inner in run.first_round..run.first_round + run.count {
          invariant shown.size
            == if inner == run.first_round {
              run.start
            } else {
              block.rounds[inner - 1][block.body.size]
            }

          add_expansion(edit shown, block.body, block.rounds, inner)
        }
      }
    }
  }
}

// Returns, in order, every original position that's shown by the same line as `position`. For an
// item in a block, that's one in each of the block's rounds.
pub fn LooseOutline.positions_of(self, position: Size) -> List<Size> {
  require position < @size
  claim every i in 1..result.size { result[i - 1] < result[i] }
  claim not result.is_empty() and @shows(result[0], position)
  claim every at: Size { result.has(at) == @shows(result[0], at) }

  positions_in(@entries, @rounds, position)
}

fn positions_in(entries: [LooseEntry], rounds: [Bounds], position: Size) -> List<Size> {
  proved require lays_out(entries, rounds) and is_in_rounds(rounds, entries.size, position)
  claim every i in 1..result.size { result[i - 1] < result[i] }
  claim result.size >= rounds.size and shows(entries, rounds, result[0], position)
  claim every at: Size { result.has(at) == shows(entries, rounds, result[0], at) }

  proof bounds_are_in_order(entries, rounds)
  round = rounds.partition_point(bounds => bounds[entries.size] <= position)
  holder = rounds[round].partition_point(bound => bound <= position) - 1
  prove 0 <= holder < entries.size and rounds[round][holder] <= position < rounds[round][holder + 1]
  positions = match entries[holder] {
    :item(_) => rounds.map(bounds => bounds[holder])
    :block(block) => {
      proof run_holds(block, round, position)
      proof runs_are_in_order(block)
      positions_in(block.body, block.rounds, position)
    }
  }

  proof line_is_in_one_entry(entries, rounds, holder, positions[0], position)
  positions
}

pub fn count_loose_lines(entries: [LooseEntry]) -> Int {
  claim result == spec_loose_lines(entries)

  entries.sum(entry => if entry is :block(block) { 1 + count_loose_lines(block.body) } else { 1 })
}

// Returns the outline as text, as `Outline.render` does. A count that varies is written as a range.
pub fn LooseOutline.render(self, label: fn(Size) -> Text, margin: Str = default_margin) -> Text {
  require is_margin(margin)

  var writer = Writer.new(margin)
  write_entries(edit writer, @entries, label)
  writer.into_text()
}

fn write_entries(edit writer: Writer, entries: [LooseEntry], label: fn(Size) -> Text) {
  for entry in entries {
    match entry {
      :item(at) => writer.add_label(label(at))
      :block(block) => {
        writer.open_block(block.low, block.high)
        write_entries(edit writer, block.body, label)
        writer.close_block()
      }
    }
  }
}

// The claims above are written in terms of these definitions.

// Whether an entry covers `start..end` in a round. An item's own position is in the first.
spec fn covers(entry: LooseEntry, round: Int, start: Int, end: Int) -> Bool {
  match entry {
    :item(at) => end == start + 1 and (round != 0 or at == start)
    :block(block) => 0 <= round < block.runs.size
      and block.runs[round].start == start
      and block.runs[round].end == end
  }
}

// Whether the entries cover a round in order, with no gap and no overlap.
spec fn fills(entries: [LooseEntry], bounds: [Size], round: Int) -> Bool {
  bounds.size == entries.size + 1
    and every i in 0..entries.size { covers(entries[i], round, bounds[i], bounds[i + 1]) }
}

// Whether they do so in each round, and the rounds are in order.
spec fn fills_each(entries: [LooseEntry], rounds: [Bounds]) -> Bool {
  (every round, bounds in rounds { fills(entries, bounds, round) })
    and every round in 1..rounds.size { rounds[round - 1][entries.size] <= rounds[round][0] }
}

// Whether, as well, each block has no runs but its one in each round.
spec fn lays_out(entries: [LooseEntry], rounds: [Bounds]) -> Bool {
  rounds.size >= 1 and fills_each(entries, rounds) and every entry in entries {
    if entry is :block(block) { block.runs.size == rounds.size }
  }
}

// Whether `count` rounds of `width` entries, from the round `first` on, cover `start..end`.
spec fn are_back_to_back(
  rounds: [Bounds],
  width: Size,
  first: Int,
  count: Int,
  start: Int,
  end: Int,
) -> Bool {
  0 <= first < first + count <= rounds.size
    and start < end
    and rounds[first].get(0) == start
    and rounds[first + count - 1].get(width) == end
    and every round in first + 1..first + count {
      rounds[round].get(0) == rounds[round - 1].get(width)
    }
}

// Whether the runs share out all of the rounds in order, so that each one's count is true.
spec fn groups(runs: [LoopRun], rounds: [Bounds], width: Size) -> Bool {
  rounds.size == rounds_before(runs, runs.size) and every i, run in runs {
    run.first_round == rounds_before(runs, i)
      and are_back_to_back(rounds, width, run.first_round, run.count, run.start, run.end)
  }
}

spec fn rounds_before(runs: [LoopRun], index: Int) -> Int {
  if 1 <= index <= runs.size { runs[index - 1].first_round + runs[index - 1].count } else { 0 }
}

// Whether a line stands for a position. A line is named by the position of its item, and stands for
// that item's place in each round of its block.
pub spec fn LooseOutline.shows(self, line: Int, position: Int) -> Bool {
  shows(@entries, @rounds, line, position)
}

spec fn shows(entries: [LooseEntry], rounds: [Bounds], line: Int, position: Int) -> Bool {
  any i, entry in entries {
    match entry {
      :item(at) => at == line and any bounds in rounds { bounds.get(i) == position }
      :block(block) => shows(block.body, block.rounds, line, position)
    }
  }
}

pub spec fn LooseBlock.round_start(self, index: Int) -> Int {
  if 0 <= index < @rounds.size { @rounds[index][0] } else { -1 }
}

pub spec fn LooseBlock.round_end(self, index: Int) -> Int {
  if 0 <= index < @rounds.size { @rounds[index][@body.size] } else { -1 }
}

pub spec fn start_of(entry: LooseEntry) -> Int {
  match entry {
    :item(at) => at
    :block(block) => block.runs[0].start
  }
}

pub spec fn end_of(entry: LooseEntry) -> Int {
  match entry {
    :item(at) => at + 1
    :block(block) => block.runs[0].end
  }
}

// Whether the entries cover `start..end` in order, and nothing else.
pub spec fn tiles(entries: [LooseEntry], start: Int, end: Int) -> Bool {
  if entries.is_empty() { return start == end }
  start_of(entries[0]) == start
    and end_of(entries[entries.size - 1]) == end
    and (every i in 1..entries.size { start_of(entries[i]) == end_of(entries[i - 1]) })
    and every entry in entries {
      if entry is :block(block) { block.runs.size == 1 }
    }
}

// Whether some entries are a block's body, at every depth, with just what's in the rounds
// `from..to`.
pub spec fn is_narrowed(entries: [LooseEntry], block: LooseBlock, from: Int, to: Int) -> Bool {
  entries.size == block.body.size
    and 0 <= from < to <= block.rounds.size
    and every i, entry in block.body {
      match entry {
        :item(_) => entries[i] is :item(at) and at == block.rounds[from][i]
        :block(inner) => entries[i] is :block(kept)
          and is_renumbered(kept.runs, inner.runs[from..to], inner.runs[from].first_round)
          and has_rounds_of(kept, inner, from, to)
          and is_narrowed(
            kept.body,
            inner,
            inner.runs[from].first_round,
            rounds_before(inner.runs, to),
          )
      }
    }
}

// Whether a block has just the rounds that another has in its runs `from..to`.
spec fn has_rounds_of(kept: LooseBlock, whole: LooseBlock, from: Int, to: Int) -> Bool {
  first = rounds_before(whole.runs, from)
  beyond = rounds_before(whole.runs, to)
  first <= beyond <= whole.rounds.size and kept.rounds == whole.rounds[first..beyond]
}

// Whether these are the same runs, with their rounds numbered from the round `first`.
spec fn is_renumbered(these: [LoopRun], runs: [LoopRun], first: Int) -> Bool {
  these.size == runs.size and every i, run in runs {
    these[i].start == run.start
      and these[i].end == run.end
      and these[i].count == run.count
      and these[i].first_round == run.first_round - first
  }
}

// An item takes one line, and a block takes one for its count plus those of its body.
pub spec fn spec_loose_lines(entries: [LooseEntry]) -> Int {
  claim result >= entries.size

  entries.sum(entry => if entry is :block(block) { 1 + spec_loose_lines(block.body) } else { 1 })
}
