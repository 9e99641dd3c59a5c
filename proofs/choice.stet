// Why choice.stet's loop is greedy, and why what it chooses may be folded.

part of choice

spec fn covers(repeat: Repeat, at: Int) -> Bool { repeat.start <= at < end_of(repeat) }

spec fn is_free(owners: [Size?], start: Int, end: Int) -> Bool {
  0 <= start and end <= owners.size and every at in start..end { owners[at] is none }
}

spec fn is_taken(owners: [Size?], start: Int, end: Int) -> Bool {
  0 <= start and end <= owners.size and every at in start..end { owners[at] is not none }
}

// Whether `rest` is a run without the taken ids at its two ends.
spec fn is_rest_of(owners: [Size?], run: Run, rest: Run?) -> Bool {
  left = rest else return is_taken(owners, run.start, run.end)
  left.unit == run.unit
    and is_taken(owners, run.start, left.start)
    and is_taken(owners, left.end, run.end)
    and run.start <= left.start
    and left.end <= run.end
    and owners[left.start] is none
    and owners[left.end - 1] is none
}

spec fn contains(run: Run, rival: Repeat) -> Bool {
  rival.unit == run.unit and run.start <= rival.start and end_of(rival) <= run.end
}

spec fn is_waiting(waiting: [Run], rival: Repeat) -> Bool {
  any run in waiting { contains(run, rival) }
}

spec fn is_worthwhile(ids: [Size], run: Run, limits: Limits) -> Bool {
  has_period(ids, run.start, run.end, run.unit) and could_fold(ids, repeat_in(run), limits)
}

// The loop's invariant. Nothing that's waiting ranks above anything that's been chosen, and
// whatever could be folded has either lost to a chosen repeat or is inside a waiting run.
spec fn is_on_track(ids: [Size], limits: Limits, chosen: [Repeat], waiting: [Run]) -> Bool {
  (every repeat in chosen {
    may_fold(ids, repeat.start, repeat.unit, repeat.count, limits)
  })
    and (every run in waiting { is_worthwhile(ids, run, limits) })
    and (every run in waiting {
      every repeat in chosen { not ranks_above(repeat_in(run), repeat) }
    })
    and every rival: Repeat {
      if could_fold(ids, rival, limits) { is_settled(chosen, rival) or is_waiting(waiting, rival) }
    }
}

proof fn run_is_as_good(run: Run, rival: Repeat) {
  require contains(run, rival)
  claim rival.count <= repeat_in(run).count and saving(rival) <= saving(repeat_in(run))
  claim not ranks_above(rival, repeat_in(run))
}

// Ids that repeat are part of a run, which is found by growing them at both ends.
proof fn grows_to_a_run(ids: [Size], found: [Run], max_unit: Int, part: Run) {
  require ids.size <= Size.largest()
  require every run: Run {
    if is_run(ids, run, max_unit) { found.has(run) }
  }

  require has_period(ids, part.start, part.end, part.unit)
  require part.end - part.start >= 2 * part.unit and part.unit <= max_unit
  claim any run in found {
    run.unit == part.unit and run.start <= part.start and part.end <= run.end
  }

  decreases part.start + ids.size - part.end

  if part.start > 0 and ids[part.start - 1] == ids[part.start - 1 + part.unit] {
    grows_to_a_run(ids, found, max_unit, Run { ..part, start: part.start - 1 })
  } else if part.end < ids.size and ids[part.end] == ids[part.end - part.unit] {
    grows_to_a_run(ids, found, max_unit, Run { ..part, end: part.end + 1 })
  }
}

proof fn starts_on_track(ids: [Size], limits: Limits, found: [Run], worthwhile: [Run]) {
  require ids.size <= Size.largest()
  require every run in found { is_run(ids, run, limits.max_block) }
  require every run: Run {
    if is_run(ids, run, limits.max_block) { found.has(run) }
  }

  require worthwhile == found.filter(run => limits.allow(repeat_in(run)))
  claim is_on_track(ids, limits, [], worthwhile)

  prove every rival: Repeat {
    if could_fold(ids, rival, limits) { is_waiting(worthwhile, rival) }
  } by {
    grows_to_a_run(ids, found, limits.max_block, Run {
      start: rival.start,
      end: end_of(rival),
      unit: rival.unit,
    })
  }
}

proof fn order_is_ignored(
  ids: [Size],
  limits: Limits,
  chosen: [Repeat],
  waiting: [Run],
  reordered: [Run],
) {
  require is_on_track(ids, limits, chosen, waiting), is_permutation(reordered, waiting)
  claim is_on_track(ids, limits, chosen, reordered)
}

// A rival inside a waiting run has lost if any of its ids is taken.
proof fn loses_to_owner(chosen: Chosen, run: Run, rival: Repeat, at: Int) {
  require every repeat in chosen.repeats { not ranks_above(repeat_in(run), repeat) }
  require contains(run, rival), covers(rival, at), at < chosen.owners.size
  claim chosen.owners[at] is none or is_settled(chosen.repeats, rival)
}

// So one that hasn't lost is inside what's left of that run.
proof fn rival_is_in_rest(ids: [Size], limits: Limits, chosen: Chosen, run: Run, rest: Run?) {
  require chosen.owners.size == ids.size, is_rest_of(chosen.owners, run, rest)
  require every repeat in chosen.repeats { not ranks_above(repeat_in(run), repeat) }
  claim every rival: Repeat {
    if could_fold(ids, rival, limits) and contains(run, rival) {
      is_settled(chosen.repeats, rival)
        or (rest is some(left) and contains(left, rival) and limits.allow(repeat_in(left)))
    }
  } by {
    loses_to_owner(chosen, run, rival, rival.start)
  }
}

proof fn dropping_keeps_track(
  ids: [Size],
  limits: Limits,
  chosen: Chosen,
  others: [Run],
  run: Run,
  rest: Run?,
) {
  require is_on_track(ids, limits, chosen.repeats, others + [run])
  require chosen.owners.size == ids.size, is_rest_of(chosen.owners, run, rest)
  require if rest is some(left) { not limits.allow(repeat_in(left)) }
  claim is_on_track(ids, limits, chosen.repeats, others)

  rival_is_in_rest(ids, limits, chosen, run, rest)
}

proof fn trimming_keeps_track(
  ids: [Size],
  limits: Limits,
  chosen: Chosen,
  others: [Run],
  run: Run,
  rest: Run,
) {
  require is_on_track(ids, limits, chosen.repeats, others + [run])
  require chosen.owners.size == ids.size, is_rest_of(chosen.owners, run, rest)
  require limits.allow(repeat_in(rest))
  claim is_on_track(ids, limits, chosen.repeats, others + [rest])

  rival_is_in_rest(ids, limits, chosen, run, rest)
  run_is_as_good(run, repeat_in(rest))
}

proof fn choosing_keeps_track(
  ids: [Size],
  limits: Limits,
  chosen: [Repeat],
  others: [Run],
  run: Run,
) {
  require is_on_track(ids, limits, chosen, others + [run]), is_shortest(ids, run.start, run.unit)
  require every other in others { not ranks_above(repeat_in(other), repeat_in(run)) }
  claim is_on_track(ids, limits, chosen + [repeat_in(run)], others)
}

// A rival that ranks above every waiting run has lost to a chosen repeat.
proof fn better_rival_is_settled(
  ids: [Size],
  limits: Limits,
  chosen: [Repeat],
  waiting: [Run],
  rival: Repeat,
) {
  require is_on_track(ids, limits, chosen, waiting), could_fold(ids, rival, limits)
  require every run in waiting { ranks_above(rival, repeat_in(run)) }
  claim is_settled(chosen, rival)
}

// A run whose ends are free is free all through. The first chosen repeat inside it would be at
// least as long as their two units together. So it would also repeat from one id earlier, which is
// free, and that would have been chosen in its place.
proof fn run_is_free(ids: [Size], limits: Limits, chosen: Chosen, others: [Run], run: Run) {
  require is_on_track(ids, limits, chosen.repeats, others + [run])
  require chosen.owners.size == ids.size, is_rest_of(chosen.owners, run, run)
  claim is_free(chosen.owners, run.start, run.end)
  claim run.start < end_of(repeat_in(run)) <= run.end

  prove every at in run.start..run.end { chosen.owners[at] is none } by {
    if at > run.start and chosen.owners[at] is some(owner) {
      inner = chosen.repeats[owner]

      // This is where its length matters.
      repeats_from_earlier(ids, limits, run, inner)
      earlier = Repeat { ..inner, start: at - 1 }
      better_rival_is_settled(ids, limits, chosen.repeats, others + [run], earlier)
      prove every index, winner in chosen.repeats { not prevails(winner, earlier) } by {
        if prevails(winner, earlier) { prove chosen.owners[max(winner.start, at - 1)] == index }
      }
    }
  }
}

proof fn repeats_from_earlier(ids: [Size], limits: Limits, run: Run, inner: Repeat) {
  require is_worthwhile(ids, run, limits), could_fold(ids, inner, limits)
  require run.start < inner.start, end_of(inner) <= run.end, saving(inner) >= saving(repeat_in(run))
  claim is_candidate(ids, inner.start - 1, inner.unit, inner.count, limits)

  // It has room to step on by the run's unit, then by its own, and then back by the run's.
  prove inner.unit * inner.count >= run.unit + inner.unit
}

// If the best run's unit were a repetition, the shorter unit would cover the same free ids and
// rank higher.
proof fn best_run_is_shortest(
  ids: [Size],
  limits: Limits,
  chosen: Chosen,
  others: [Run],
  run: Run,
) {
  require is_on_track(ids, limits, chosen.repeats, others + [run])
  require is_free(chosen.owners, run.start, run.end)
  require every other in others { not ranks_above(repeat_in(other), repeat_in(run)) }
  claim is_shortest(ids, run.start, run.unit)

  best = repeat_in(run)
  prove every shorter in 1..run.unit {
    run.unit % shorter != 0 or not has_period(ids, run.start, run.start + run.unit, shorter)
  } by {
    if run.unit % shorter == 0 and has_period(ids, run.start, run.start + run.unit, shorter) {
      shorter_period_goes_on(ids, run.start, end_of(best), run.unit, shorter)
      count = run.unit / shorter * best.count
      finer = Repeat { start: run.start, unit: shorter, count }
      better_rival_is_settled(ids, limits, chosen.repeats, others + [run], finer)
      prove every index, winner in chosen.repeats { not prevails(winner, finer) } by {
        if prevails(winner, finer) { prove chosen.owners[max(winner.start, run.start)] == index }
      }
    }
  }
}

proof fn shorter_period_goes_on(ids: [Size], start: Int, end: Int, unit: Int, shorter: Int) {
  require has_period(ids, start, end, unit), has_period(ids, start, start + unit, shorter)
  require unit % shorter == 0, shorter < unit
  claim has_period(ids, start, end, shorter)

  prove every at in start + shorter..end { ids[at] == ids[at - shorter] } by {
    if start + unit <= at < start + unit + shorter {
      rules.same_after_periods(ids, start, start + unit, shorter, at - unit, unit / shorter - 1)
    }
  }
}

proof fn chosen_are_apart(chosen: Chosen) {
  claim every j in 0..chosen.repeats.size {
    every i in 0..j {
      end_of(chosen.repeats[i]) <= chosen.repeats[j].start
        or end_of(chosen.repeats[j]) <= chosen.repeats[i].start
    }
  }
}

// Each pass of the loop drops a run or shortens one, so this shrinks.
spec fn total_length(runs: [Run]) -> Int {
  claim result >= 0

  runs.sum(run => run.end - run.start)
}

proof fn length_is_kept(runs: [Run], others: [Run], run: Run) {
  require is_permutation(runs, others + [run])
  claim total_length(runs) == total_length(others) + run.end - run.start
}
