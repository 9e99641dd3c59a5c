// Decides which repeats to fold, where they overlap.

part proofs/choice

import ./rules { Limits, Repeat, has_period, is_candidate, is_shortest, may_fold }
import ./streaks { Streak, find_streaks, is_streak }

// Takes the repeat that saves the most lines, then the best of what that leaves, and so on. Returns
// them in order of position.
//
// A unit that's itself a repetition is never taken, since its shorter unit covers the same ids and
// saves more.
pub fn choose_repeats(ids: [Size], limits: Limits) -> List<Repeat> {
  claim every repeat in result {
    may_fold(ids, repeat.start, repeat.unit, repeat.count, limits)
  }

  claim every i in 1..result.size { end_of(result[i - 1]) <= result[i].start }

  // Whatever could be folded overlaps a chosen repeat that ranks at least as high.
  claim every rival: Repeat {
    if could_fold(ids, rival, limits) { is_settled(result, rival) }
  }

  claim terminates

  var waiting = worthwhile_streaks(ids, limits)
  var chosen = Chosen { owners: List.filled(ids.size, none) }
  loop {
    invariant chosen.owners.size == ids.size and is_heap(waiting.items(), is_better)
    invariant is_on_track(ids, limits, chosen.repeats, waiting.items())
    decreases total_length(waiting.items())

    spec queue = waiting.items()
    streak = waiting.pop(is_better) else break
    spec others = waiting.items()
    proof order_is_ignored(ids, limits, chosen.repeats, queue, others + [streak])
    proof length_is_kept(queue, others, streak)
    prove every other in others { not ranks_above(repeat_in(other), repeat_in(streak)) }
    rest = chosen.free_part(streak) else {
      proof dropping_keeps_track(ids, limits, chosen, others, streak, none)
      continue
    }

    if rest == streak {
      proof streak_is_free(ids, limits, chosen, others, streak)
      proof best_streak_is_shortest(ids, limits, chosen, others, streak)
      proof choosing_keeps_track(ids, limits, chosen.repeats, others, streak)
      chosen.add(repeat_in(streak))
    } else if limits.allow(repeat_in(rest)) {
      // Losing ids never makes a streak better, so it's soon enough to rank it again now.
      waiting.push(rest, is_better)
      proof trimming_keeps_track(ids, limits, chosen, others, streak, rest)
      proof order_is_ignored(ids, limits, chosen.repeats, others + [rest], waiting.items())
      proof length_is_kept(waiting.items(), others, rest)
    } else {
      proof dropping_keeps_track(ids, limits, chosen, others, streak, rest)
    }
  }

  chosen.in_order()
}

fn worthwhile_streaks(ids: [Size], limits: Limits) -> Heap<Streak> {
  claim is_heap(result.items(), is_better) and is_on_track(ids, limits, [], result.items())

  found = find_streaks(ids, limits.max_block)
  worthwhile = found.filter(streak => limits.allow(repeat_in(streak)))
  proof starts_on_track(ids, limits, found, worthwhile)
  spec in_any_order = worthwhile
  waiting = Heap.of(worthwhile, is_better)
  proof order_is_ignored(ids, limits, [], in_any_order, waiting.items())
  waiting
}

// As many whole repetitions as a streak has, counted from its start.
fn repeat_in(streak: Streak) -> Repeat {
  Repeat { start: streak.start, unit: streak.unit, count: streak.count() }
}

fn is_better(a: Streak, b: Streak) -> Bool {
  claim result == ranks_above(repeat_in(a), repeat_in(b))

  (-repeat_in(a).lines_saved(), a.start) < (-repeat_in(b).lines_saved(), b.start)
}

// `owners` has, for each position that's been taken, the index of its repeat.
type Chosen { repeats: List<Repeat> = [], owners: List<Size?> }
  claim every at, owner in @owners {
    if owner is some(index) { index < @repeats.size and covers(@repeats[index], at) }
  }
  claim every index, repeat in @repeats {
    repeat.start < end_of(repeat) <= @owners.size
      and every at in repeat.start..end_of(repeat) { @owners[at] == index }
  }

fn Chosen.add(edit self, repeat: Repeat) {
  proved require repeat.start < end_of(repeat) and is_free(@owners, repeat.start, end_of(repeat))
  claim @repeats == old @repeats + [repeat] and @owners.size == old @owners.size

  for at in repeat.start..repeat.end() { @owners[at] = @repeats.size }
  @repeats.push(repeat)
}

fn Chosen.in_order(self) -> List<Repeat> {
  claim is_permutation(result, @repeats)
  claim every i in 1..result.size { end_of(result[i - 1]) <= result[i].start }

  proof chosen_are_apart(self)
  @repeats.sorted_by(repeat => repeat.start)
}

// Returns what's left of a streak, or none if all of it has been taken.
//
// Only its ends need a look. A repeat that lies inside a streak is shorter than their two units
// together, so it saves less and can't have been chosen first. `streak_is_free` proves that.
fn Chosen.free_part(self, streak: Streak) -> Streak? {
  proved require streak.end <= @owners.size
  claim is_rest_of(@owners, streak, result)

  var start = streak.start, end = streak.end
  while start < end and @owners[start] is some(owner) {
    decreases @owners.size - start

    start = @repeats[owner].end()
  }

  while start < end and @owners[end - 1] is some(owner) {
    decreases end

    end = @repeats[owner].start
  }

  if start < end { Streak { start, end, unit: streak.unit } } else { none }
}

// The claims above are written in terms of these definitions.

pub spec fn end_of(repeat: Repeat) -> Int { repeat.start + repeat.unit * repeat.count }

pub spec fn could_fold(ids: [Size], repeat: Repeat, limits: Limits) -> Bool {
  is_candidate(ids, repeat.start, repeat.unit, repeat.count, limits)
}

// The lines that a repeat's items take, less those of its count and one repetition.
pub spec fn saving(repeat: Repeat) -> Int { repeat.unit * repeat.count - (1 + repeat.unit) }

pub spec fn ranks_above(a: Repeat, b: Repeat) -> Bool {
  saving(a) > saving(b) or (saving(a) == saving(b) and a.start < b.start)
}

// Whether a chosen repeat explains why a rival wasn't: it took some of its ids, and ranks as high.
pub spec fn prevails(winner: Repeat, rival: Repeat) -> Bool {
  winner.start < end_of(rival) and rival.start < end_of(winner) and not ranks_above(rival, winner)
}

pub spec fn is_settled(chosen: [Repeat], rival: Repeat) -> Bool {
  any winner in chosen { prevails(winner, rival) }
}
