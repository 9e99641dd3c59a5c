// Decides which repeats to fold, where they overlap.

import ./rules { Limits, Repeat }
import ./runs { Run, find_runs }

// Takes the repeat that saves the most lines, then the best of what that leaves, and so on. Returns
// them in order of position.
//
// A unit that's itself a repetition is never taken, since its shorter unit covers the same ids and
// saves more.
pub fn choose_repeats(ids: [Size], limits: Limits) -> List<Repeat> {
  worthwhile = find_runs(ids, limits.max_block).filter(run => limits.allow(repeat_in(run)))
  var waiting = Heap.of(worthwhile, is_better)
  var chosen = Chosen { owners: List.filled(ids.size, none) }
  while waiting.pop(is_better) is some(run) {
    rest = chosen.free_part(run) else continue
    if rest == run {
      chosen.add(repeat_in(run))
    } else if limits.allow(repeat_in(rest)) {
      // Losing ids never makes a run better, so it's soon enough to rank it again now.
      waiting.push(rest, is_better)
    }
  }

  chosen.repeats.sorted_by(repeat => repeat.start)
}

// As many whole repetitions as a run has, counted from its start.
fn repeat_in(run: Run) -> Repeat {
  Repeat { start: run.start, unit: run.unit, count: run.count() }
}

fn is_better(a: Run, b: Run) -> Bool {
  (-repeat_in(a).lines_saved(), a.start) < (-repeat_in(b).lines_saved(), b.start)
}

// `owners` has, for each position that's been taken, the index of its repeat.
type Chosen { repeats: List<Repeat> = [], owners: List<Size?> }

fn Chosen.add(edit self, repeat: Repeat) {
  for at in repeat.start..repeat.end() { @owners[at] = @repeats.size }
  @repeats.push(repeat)
}

// Returns what's left of a run, or none if all of it has been taken.
//
// Only its ends need a look. By Fine and Wilf's theorem, a different repeat that lies inside a run
// is shorter than their two units together, so it saves less and can't have been chosen first.
fn Chosen.free_part(self, run: Run) -> Run? {
  var start = run.start, end = run.end
  while start < end and @owners[start] is some(owner) { start = @repeats[owner].end() }
  while start < end and @owners[end - 1] is some(owner) { end = @repeats[owner].start }
  if start < end { Run { start, end, unit: run.unit } } else { none }
}
