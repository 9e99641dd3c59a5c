// The lemmas that loose_outline.stet's claims need.

part of loose_outline

proof fn round_is_in_order(entries: [LooseEntry], bounds: [Size], round: Int) {
  require fills(entries, bounds, round)
  claim every j in 0..bounds.size {
    every i in 0..j { bounds[i] < bounds[j] }
  }
}

proof fn bounds_are_in_order(entries: [LooseEntry], rounds: [Bounds]) {
  require lays_out(entries, rounds)
  claim every bounds in rounds { bounds.size == entries.size + 1 }
  claim every round, bounds in rounds {
    every j in 0..bounds.size {
      every i in 0..j { bounds[i] < bounds[j] }
    }
  } by {
    round_is_in_order(entries, bounds, round)
  }

  claim every later in 0..rounds.size {
    every round in 0..later { rounds[round][entries.size] <= rounds[later][0] }
  }
}

proof fn runs_are_in_order(block: LooseBlock) {
  claim every j in 0..block.runs.size {
    every i in 0..j {
      block.runs[i].first_round + block.runs[i].count <= block.runs[j].first_round
    }
  }

  claim every i in 0..block.runs.size { block.runs[i].first_round >= i }
  claim block.rounds.size >= block.runs.size
}

proof fn some_runs_group(block: LooseBlock, runs: [LoopRun], from: Int, to: Int) {
  require 0 <= from < to <= block.runs.size

  spec first = block.runs[from].first_round
  spec beyond = rounds_before(block.runs, to)

  require is_renumbered(runs, block.runs[from..to], first)

  claim first < beyond <= block.rounds.size
    and groups(runs, block.rounds[first..beyond], block.body.size)

  runs_are_in_order(block)
}

// One entry's share of `is_narrowed`.
spec fn is_narrowed_entry(
  entry: LooseEntry,
  block: LooseBlock,
  i: Int,
  from: Int,
  to: Int,
) -> Bool {
  0 <= i < block.body.size and 0 <= from < to <= block.rounds.size and match block.body[i] {
    :item(_) => entry is :item(at) and at == block.rounds[from][i]
    :block(inner) => entry is :block(kept)
      and is_renumbered(kept.runs, inner.runs[from..to], inner.runs[from].first_round)
      and has_rounds_of(kept, inner, from, to)
      and is_narrowed(kept.body, inner, inner.runs[from].first_round, rounds_before(inner.runs, to))
  }
}

proof fn narrowed_is_laid_out(entries: [LooseEntry], block: LooseBlock, from: Int, to: Int) {
  require is_narrowed(entries, block, from, to)
  claim lays_out(entries, block.rounds[from..to])

  prove every round in from..to {
    every i in 0..entries.size {
      covers(entries[i], round - from, block.rounds[round][i], block.rounds[round][i + 1])
    }
  }
}

// One entry's share of `shows`.
spec fn entry_shows(
  entries: [LooseEntry],
  rounds: [Bounds],
  i: Int,
  line: Int,
  position: Int,
) -> Bool {
  0 <= i < entries.size and match entries[i] {
    :item(at) => at == line and any bounds in rounds { bounds.get(i) == position }
    :block(block) => shows(block.body, block.rounds, line, position)
  }
}

// Whether a position is between the bounds `from` and `to` of a round.
spec fn is_between(bounds: [Size], from: Int, to: Int, position: Int) -> Bool {
  0 <= from <= to < bounds.size and bounds[from] <= position < bounds[to]
}

spec fn is_in_rounds(rounds: [Bounds], width: Int, position: Int) -> Bool {
  any bounds in rounds { is_between(bounds, 0, width, position) }
}

// Each position of a run is in one of its rounds.
proof fn run_holds(block: LooseBlock, index: Int, position: Int) {
  require 0 <= index < block.runs.size, block.runs[index].start <= position < block.runs[index].end
  claim is_in_rounds(block.rounds, block.body.size, position)

  rounds_hold(block, index, block.runs[index].first_round, position)
}

proof fn rounds_hold(block: LooseBlock, index: Int, round: Int, position: Int) {
  require 0 <= index < block.runs.size
  require block.runs[index].first_round <= round < rounds_before(block.runs, index + 1)
  require block.rounds[round][0] <= position < block.runs[index].end
  claim is_in_rounds(block.rounds, block.body.size, position)
  decreases block.rounds.size - round

  if not is_between(block.rounds[round], 0, block.body.size, position) {
    rounds_hold(block, index, round + 1, position)
  }
}

// Each round is within one of the runs.
proof fn round_has_a_run(block: LooseBlock, round: Int, runs: Int) {
  require 0 <= runs <= block.runs.size, 0 <= round < rounds_before(block.runs, runs)
  claim any run in block.runs {
    run.start <= block.round_start(round) and block.round_end(round) <= run.end
  }

  decreases runs

  if round < block.runs[runs - 1].first_round {
    round_has_a_run(block, round, runs - 1)
  } else {
    bounds_are_in_order(block.body, block.rounds)
  }
}

// A line is in its entry's part of the first round, and all that it stands for is in that entry's
// part of some round.
proof fn entry_holds(entries: [LooseEntry], rounds: [Bounds], i: Int, line: Int, position: Int) {
  require lays_out(entries, rounds), entry_shows(entries, rounds, i, line, position)
  claim is_between(rounds[0], i, i + 1, line)
  claim any bounds in rounds { is_between(bounds, i, i + 1, position) }

  if entries[i] is :block(block) {
    bounds_are_in_order(block.body, block.rounds)
    prove every j in 0..block.body.size {
      if entry_shows(block.body, block.rounds, j, line, position) {
        is_between(block.rounds[0], 0, block.body.size, line)
          and is_in_rounds(block.rounds, block.body.size, position)
      }
    } by {
      entry_holds(block.body, block.rounds, j, line, position)
    }

    shown_by_an_entry(block.body, block.rounds, line, position)
    prove block.runs[0].start <= line < block.runs[0].end
    prove every round, bounds in block.rounds {
      if is_between(bounds, 0, block.body.size, position) {
        any run in block.runs { run.start <= position < run.end }
      }
    } by {
      round_has_a_run(block, round, block.runs.size)
    }
  }
}

proof fn shown_by_an_entry(entries: [LooseEntry], rounds: [Bounds], line: Int, position: Int) {
  claim shows(entries, rounds, line, position)
    == any i in 0..entries.size { entry_shows(entries, rounds, i, line, position) }
}

proof fn line_is_in_one_entry(
  entries: [LooseEntry],
  rounds: [Bounds],
  i: Int,
  line: Int,
  position: Int,
) {
  require lays_out(entries, rounds), entry_shows(entries, rounds, i, line, position)
  claim every at: Size {
    shows(entries, rounds, line, at) == entry_shows(entries, rounds, i, line, at)
  } by {
    prove every j in 0..entries.size {
      if entry_shows(entries, rounds, j, line, at) { j == i }
    } by {
      entry_holds(entries, rounds, i, line, position)
      entry_holds(entries, rounds, j, line, at)
      round_is_in_order(entries, rounds[0], 0)
    }
  }
}

// No position has two lines.
proof fn has_one_line(
  entries: [LooseEntry],
  rounds: [Bounds],
  line: Int,
  other: Int,
  position: Int,
) {
  require lays_out(entries, rounds),
    shows(entries, rounds, line, position),
    shows(entries, rounds, other, position)
  claim line == other

  prove every i in 0..entries.size {
    every j in 0..entries.size {
      if entry_shows(entries, rounds, i, line, position)
          and entry_shows(entries, rounds, j, other, position) {
        line == other
      }
    }
  } by {
    entry_holds(entries, rounds, i, line, position)
    entry_holds(entries, rounds, j, other, position)
    bounds_are_in_order(entries, rounds)
    if entries[i] is :block(block) {
      has_one_line(block.body, block.rounds, line, other, position)
    }
  }
}

internal proof fn LooseOutline.shows_once(self, line: Int, other: Int, position: Int) {
  claim if @shows(line, position) and @shows(other, position) { line == other }

  if @shows(line, position) and @shows(other, position) {
    has_one_line(@entries, @rounds, line, other, position)
  }
}

// A line is in the list, and so is all that it stands for.
internal proof fn LooseOutline.shows_inside(self, line: Int, position: Int) {
  claim if @shows(line, position) { 0 <= line < @size and 0 <= position < @size }

  bounds_are_in_order(@entries, @rounds)
  prove every i in 0..@entries.size {
    if entry_shows(@entries, @rounds, i, line, position) {
      0 <= line < @size and 0 <= position < @size
    }
  } by {
    entry_holds(@entries, @rounds, i, line, position)
  }
}

internal proof fn LooseOutline.is_tiled(self) { claim tiles(@entries, 0, @size) }

pub proof fn tiles_stay_inside(entries: [LooseEntry], start: Int, end: Int) {
  require tiles(entries, start, end)
  claim every entry in entries { start <= start_of(entry) < end_of(entry) <= end }
}

// Each position is in one of the entries.
pub proof fn tiles_hold(entries: [LooseEntry], start: Int, end: Int, position: Int) {
  require tiles(entries, start, end), start <= position < end
  claim any entry in entries { start_of(entry) <= position < end_of(entry) }
  decreases entries.size

  last = entries.size - 1
  if position < start_of(entries[last]) {
    tiles_hold(entries[..last], start, start_of(entries[last]), position)
  }
}

// Each position of a block's first run is in one of its rounds.
internal proof fn LooseBlock.rounds_cover(self, position: Int) {
  require @runs[0].start <= position < @runs[0].end
  claim any index in 0..@round_count() { @round_start(index) <= position < @round_end(index) }

  run_holds(self, 0, position)
}

pub proof fn narrowing_keeps_lines(entries: [LooseEntry], block: LooseBlock, from: Int, to: Int) {
  require is_narrowed(entries, block, from, to)
  claim spec_loose_lines(entries) == spec_loose_lines(block.body)

  prove every i, entry in block.body {
    if entry is :block(inner) and entries[i] is :block(kept) {
      spec_loose_lines(kept.body) == spec_loose_lines(inner.body)
    }
  } by {
    if entry is :block(one) and entries[i] is :block(other) {
      narrowing_keeps_lines(
        other.body,
        one,
        one.runs[from].first_round,
        rounds_before(one.runs, to),
      )
    }
  }
}

pub proof fn body_has_fewer_lines(entries: [LooseEntry], index: Int) {
  require 0 <= index < entries.size
  claim if entries[index] is :block(block) {
    spec_loose_lines(block.body) < spec_loose_lines(entries)
  }
}

// In two or more rounds, no line stands for just one position.
proof fn line_has_another(entries: [LooseEntry], rounds: [Bounds], line: Int, position: Int) {
  require lays_out(entries, rounds), rounds.size >= 2, shows(entries, rounds, line, position)
  claim any other: Size { other != position and shows(entries, rounds, line, other) }

  prove every i in 0..entries.size {
    if entry_shows(entries, rounds, i, line, position) {
      any other: Size { other != position and shows(entries, rounds, line, other) }
    }
  } by {
    if entries[i] is :block(block) {
      line_has_another(block.body, block.rounds, line, position)
    } else {
      bounds_are_in_order(entries, rounds)
      prove shows(entries, rounds, line, rounds[0][i])
        and shows(entries, rounds, line, rounds[1][i])
    }
  }
}

// An item in a block of two or more rounds shares its line with another item.
internal proof fn LooseOutline.shares_line(self, index: Int, line: Int, position: Int) {
  require 0 <= index < @entries.size, @shows(line, position)
  require @entries[index] is :block(outer) and outer.round_count() >= 2
  require start_of(@entries[index]) <= position < end_of(@entries[index])
  claim any other in 0..@size { other != position and @shows(line, other) }

  prove every i in 0..@entries.size {
    if entry_shows(@entries, @rounds, i, line, position) { i == index }
  } by {
    entry_holds(@entries, @rounds, i, line, position)
    round_is_in_order(@entries, @rounds[0], 0)
  }

  if @entries[index] is :block(block) { line_has_another(block.body, block.rounds, line, position) }
  prove any other: Size { other != position and @shows(line, other) }
  prove every other: Size {
    if @shows(line, other) { other < @size }
  } by {
    @shows_inside(line, other)
  }
}

proof fn position_has_a_line(entries: [LooseEntry], rounds: [Bounds], position: Int) {
  require lays_out(entries, rounds), is_in_rounds(rounds, entries.size, position)
  claim any line: Size { shows(entries, rounds, line, position) }

  prove every round, bounds in rounds {
    every i in 0..entries.size {
      if is_between(bounds, i, i + 1, position) {
        any line: Size { shows(entries, rounds, line, position) }
      }
    }
  } by {
    match entries[i] {
      :item(at) => prove shows(entries, rounds, at, position)
      :block(block) => {
        run_holds(block, round, position)
        position_has_a_line(block.body, block.rounds, position)
      }
    }
  }
}

// Each position of each entry has a line.
internal proof fn LooseOutline.shows_all(self) {
  claim every entry in @entries {
    every at in start_of(entry)..end_of(entry) {
      any line: Size { @shows(line, at) }
    }
  }

  prove every i, entry in @entries {
    every at in start_of(entry)..end_of(entry) {
      any line: Size { @shows(line, at) }
    }
  } by {
    round_is_in_order(@entries, @rounds[0], 0)
    prove covers(entry, 0, @rounds[0][i], @rounds[0][i + 1])
    position_has_a_line(@entries, @rounds, at)
  }
}
