import sim
import tasks

fn loop_of(runs: [(Size, Size)], take body: List<LooseEntry>) -> LooseEntry {
  :block(block_from(runs.map(((start, count)) => PlannedRun { start, count }), body))
}

const word = "xcwwwtcwtcwwty"

// The outline `x 3(c 1-3(w) t) y`.
fn sample() -> LooseOutline {
  waits = loop_of([(2, 3), (7, 1), (10, 2)], [:item(2)])
  outline_from([:item(0), loop_of([(1, 3)], [:item(1), waits, :item(5)]), :item(13)], word.size)
}

test "a count that varies is rendered as a range" {
  expect sample().render(at => "{word[at..at + 1]}{at}")
    == "x0\n3 times:\n| c1\n| 1 to 3 times:\n| | w2\n| t5\ny13\n"
  expect outline_from([], 0).render(_ => "unused") == ""
}

test "an entry inside a block starts and ends where it does in the first round" {
  entries = sample().entries
  expect entries.map(entry => (entry.start(), entry.end())) == [(0, 1), (1, 13), (13, 14)]
  :block(outer) = entries[1] else panic("no block")
  expect outer.body.map(entry => (entry.start(), entry.end())) == [(1, 2), (2, 5), (5, 6)]
}

test "a block lists each time that its loop ran" {
  [_, :block(outer), _] = sample().entries else panic("no block")
  [_, :block(inner), _] = outer.body else panic("no inner block")
  expect outer.runs == [LoopRun { start: 1, end: 13, count: 3, first_round: 0 }]
  expect inner.runs == [
    LoopRun { start: 2, end: 5, count: 3, first_round: 0 },
    LoopRun { start: 7, end: 8, count: 1, first_round: 3 },
    LoopRun { start: 10, end: 12, count: 2, first_round: 4 },
  ]
}

test "runs that don't fit their rounds are refused" {
  sim.allow_panics(1)
  runs: List<(Size, Size)> = each(
    [(1, 2)],                  // One is missing.
    [(1, 2), (4, 1), (6, 1)],  // One is left over.
    [(1, 2), (5, 1)],          // There's a gap.
    [(1, 2), (4, 0)],
  )

  expect tasks.isolated(
    () => loop_of([(0, 2)], [:item(0), loop_of(runs, [:item(1)])]).end()
  ) fails tasks.StopReport { reason: :panic, .. }
}

test "entries that don't cover the list are refused" {
  sim.allow_panics(1)
  entries: List<LooseEntry> = each(
    [:item(0), :item(1)],                     // They stop short.
    [:item(0), :item(2)],                     // There's a gap.
    [loop_of([(0, 3), (3, 1)], [:item(0)])],  // An outermost loop runs twice.
  )

  expect tasks.isolated(() => check_tiling(entries, 3)) fails tasks.StopReport {
    reason: :panic,
    ..,
  }
}

test "an outline expands to the first item of each line" {
  expect sample().expand() == [0, 1, 2, 2, 2, 5, 1, 2, 5, 1, 2, 2, 5, 13]
  expect outline_from([], 0).expand() == []
}

test "a line leads to each item that it stands for" {
  expect sample().positions_of(0) == [0]
  expect sample().positions_of(each(1, 6, 9)) == [1, 6, 9]
  expect sample().positions_of(each(2, 4, 7, 11)) == [2, 3, 4, 7, 10, 11]
  expect sample().positions_of(13) == [13]
}

test "a round opens with its own positions and counts" {
  [_, :block(outer), _] = sample().entries else panic("no block")
  expect outer.round(0) == [:item(1), loop_of([(2, 3)], [:item(2)]), :item(5)]
  expect outer.round(1) == [:item(6), loop_of([(7, 1)], [:item(7)]), :item(8)]
  expect outer.round(2) == [:item(9), loop_of([(10, 2)], [:item(10)]), :item(12)]
}

test "an inner block's rounds are numbered through all of its runs" {
  [_, :block(outer), _] = sample().entries else panic("no block")
  [_, :block(inner), _] = outer.body else panic("no inner block")
  opened = List.filled_by(inner.round_count(), index => inner.round(index)[0].start())
  expect opened == [2, 3, 4, 7, 10, 11]
}

test "a position or a round that isn't there panics" {
  sim.allow_panics(2)
  result = sample()
  [_, :block(outer), _] = result.entries else panic("no block")
  expect tasks.isolated(() => result.positions_of(14)) fails tasks.StopReport { reason: :panic, .. }
  expect tasks.isolated(() => outer.round(3).size) fails tasks.StopReport { reason: :panic, .. }
}
