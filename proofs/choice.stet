// Why choice.stet's loop is greedy, and why what it chooses may be folded.

part of choice

spec fn covers(repeat: Repeat, at: Int) -> Bool { repeat.start <= at < end_of(repeat) }

spec fn is_free(owners: [Size?], start: Int, end: Int) -> Bool {
  0 <= start and end <= owners.size and every at in start..end { owners[at] is none }
}

spec fn is_taken(owners: [Size?], start: Int, end: Int) -> Bool {
  0 <= start and end <= owners.size and every at in start..end { owners[at] is not none }
}

// Whether `rest` is a streak without the taken ids at its two ends.
spec fn is_rest_of(owners: [Size?], streak: Streak, rest: Streak?) -> Bool {
  left = rest else return is_taken(owners, streak.start, streak.end)
  left.unit == streak.unit
    and is_taken(owners, streak.start, left.start)
    and is_taken(owners, left.end, streak.end)
    and streak.start <= left.start
    and left.end <= streak.end
    and owners[left.start] is none
    and owners[left.end - 1] is none
}

spec fn contains(streak: Streak, rival: Repeat) -> Bool {
  rival.unit == streak.unit and streak.start <= rival.start and end_of(rival) <= streak.end
}

spec fn is_waiting(waiting: [Streak], rival: Repeat) -> Bool {
  any streak in waiting { contains(streak, rival) }
}

spec fn is_worthwhile(ids: [Size], streak: Streak, limits: Limits) -> Bool {
  has_period(ids, streak.start, streak.end, streak.unit)
    and could_fold(ids, repeat_in(streak), limits)
}

// The loop's invariant. Nothing that's waiting ranks above anything that's been chosen, and
// whatever could be folded has either lost to a chosen repeat or is inside a waiting streak.
spec fn is_on_track(ids: [Size], limits: Limits, chosen: [Repeat], waiting: [Streak]) -> Bool {
  (every repeat in chosen {
    may_fold(ids, repeat.start, repeat.unit, repeat.count, limits)
  })
    and (every streak in waiting { is_worthwhile(ids, streak, limits) })
    and (every streak in waiting {
      every repeat in chosen { not ranks_above(repeat_in(streak), repeat) }
    })
    and every rival: Repeat {
      if could_fold(ids, rival, limits) { is_settled(chosen, rival) or is_waiting(waiting, rival) }
    }
}

proof fn streak_is_as_good(streak: Streak, rival: Repeat) {
  require contains(streak, rival)
  claim rival.count <= repeat_in(streak).count and saving(rival) <= saving(repeat_in(streak))
  claim not ranks_above(rival, repeat_in(streak))
}

// Ids that repeat are part of a streak, which is found by growing them at both ends.
proof fn grows_to_a_streak(ids: [Size], found: [Streak], max_unit: Int, part: Streak) {
  require ids.size <= Size.largest()
  require every streak: Streak {
    if is_streak(ids, streak, max_unit) { found.has(streak) }
  }

  require has_period(ids, part.start, part.end, part.unit)
  require part.end - part.start >= 2 * part.unit and part.unit <= max_unit
  claim any streak in found {
    streak.unit == part.unit and streak.start <= part.start and part.end <= streak.end
  }

  decreases part.start + ids.size - part.end

  if part.start > 0 and ids[part.start - 1] == ids[part.start - 1 + part.unit] {
    grows_to_a_streak(ids, found, max_unit, Streak { ..part, start: part.start - 1 })
  } else if part.end < ids.size and ids[part.end] == ids[part.end - part.unit] {
    grows_to_a_streak(ids, found, max_unit, Streak { ..part, end: part.end + 1 })
  }
}

proof fn starts_on_track(ids: [Size], limits: Limits, found: [Streak], worthwhile: [Streak]) {
  require ids.size <= Size.largest()
  require every streak in found { is_streak(ids, streak, limits.max_block) }
  require every streak: Streak {
    if is_streak(ids, streak, limits.max_block) { found.has(streak) }
  }

  require worthwhile == found.filter(streak => limits.allow(repeat_in(streak)))
  claim is_on_track(ids, limits, [], worthwhile)

  prove every rival: Repeat {
    if could_fold(ids, rival, limits) { is_waiting(worthwhile, rival) }
  } by {
    grows_to_a_streak(ids, found, limits.max_block, Streak {
      start: rival.start,
      end: end_of(rival),
      unit: rival.unit,
    })
  }
}

proof fn order_is_ignored(
  ids: [Size],
  limits: Limits,
  chosen: [Repeat],
  waiting: [Streak],
  reordered: [Streak],
) {
  require is_on_track(ids, limits, chosen, waiting), is_permutation(reordered, waiting)
  claim is_on_track(ids, limits, chosen, reordered)
}

// A rival inside a waiting streak has lost if any of its ids is taken.
proof fn loses_to_owner(chosen: Chosen, streak: Streak, rival: Repeat, at: Int) {
  require every repeat in chosen.repeats { not ranks_above(repeat_in(streak), repeat) }
  require contains(streak, rival), covers(rival, at), at < chosen.owners.size
  claim chosen.owners[at] is none or is_settled(chosen.repeats, rival)
}

// So one that hasn't lost is inside what's left of that streak.
proof fn rival_is_in_rest(
  ids: [Size],
  limits: Limits,
  chosen: Chosen,
  streak: Streak,
  rest: Streak?,
) {
  require chosen.owners.size == ids.size, is_rest_of(chosen.owners, streak, rest)
  require every repeat in chosen.repeats { not ranks_above(repeat_in(streak), repeat) }
  claim every rival: Repeat {
    if could_fold(ids, rival, limits) and contains(streak, rival) {
      is_settled(chosen.repeats, rival)
        or (rest is some(left) and contains(left, rival) and limits.allow(repeat_in(left)))
    }
  } by {
    loses_to_owner(chosen, streak, rival, rival.start)
  }
}

proof fn dropping_keeps_track(
  ids: [Size],
  limits: Limits,
  chosen: Chosen,
  others: [Streak],
  streak: Streak,
  rest: Streak?,
) {
  require is_on_track(ids, limits, chosen.repeats, others + [streak])
  require chosen.owners.size == ids.size, is_rest_of(chosen.owners, streak, rest)
  require if rest is some(left) { not limits.allow(repeat_in(left)) }
  claim is_on_track(ids, limits, chosen.repeats, others)

  rival_is_in_rest(ids, limits, chosen, streak, rest)
}

proof fn trimming_keeps_track(
  ids: [Size],
  limits: Limits,
  chosen: Chosen,
  others: [Streak],
  streak: Streak,
  rest: Streak,
) {
  require is_on_track(ids, limits, chosen.repeats, others + [streak])
  require chosen.owners.size == ids.size, is_rest_of(chosen.owners, streak, rest)
  require limits.allow(repeat_in(rest))
  claim is_on_track(ids, limits, chosen.repeats, others + [rest])

  rival_is_in_rest(ids, limits, chosen, streak, rest)
  streak_is_as_good(streak, repeat_in(rest))
}

proof fn choosing_keeps_track(
  ids: [Size],
  limits: Limits,
  chosen: [Repeat],
  others: [Streak],
  streak: Streak,
) {
  require is_on_track(ids, limits, chosen, others + [streak]),
    is_shortest(ids, streak.start, streak.unit)
  require every other in others { not ranks_above(repeat_in(other), repeat_in(streak)) }
  claim is_on_track(ids, limits, chosen + [repeat_in(streak)], others)
}

// A rival that ranks above every waiting streak has lost to a chosen repeat.
proof fn better_rival_is_settled(
  ids: [Size],
  limits: Limits,
  chosen: [Repeat],
  waiting: [Streak],
  rival: Repeat,
) {
  require is_on_track(ids, limits, chosen, waiting), could_fold(ids, rival, limits)
  require every streak in waiting { ranks_above(rival, repeat_in(streak)) }
  claim is_settled(chosen, rival)
}

// A streak whose ends are free is free all through. The first chosen repeat inside it would be at
// least as long as their two units together. So it would also repeat from one id earlier, which is
// free, and that would have been chosen in its place.
proof fn streak_is_free(
  ids: [Size],
  limits: Limits,
  chosen: Chosen,
  others: [Streak],
  streak: Streak,
) {
  require is_on_track(ids, limits, chosen.repeats, others + [streak])
  require chosen.owners.size == ids.size, is_rest_of(chosen.owners, streak, streak)
  claim is_free(chosen.owners, streak.start, streak.end)
  claim streak.start < end_of(repeat_in(streak)) <= streak.end

  prove every at in streak.start..streak.end { chosen.owners[at] is none } by {
    if at > streak.start and chosen.owners[at] is some(owner) {
      inner = chosen.repeats[owner]

      // This is where its length matters.
      repeats_from_earlier(ids, limits, streak, inner)
      earlier = Repeat { ..inner, start: at - 1 }
      better_rival_is_settled(ids, limits, chosen.repeats, others + [streak], earlier)
      prove every index, winner in chosen.repeats { not prevails(winner, earlier) } by {
        if prevails(winner, earlier) { prove chosen.owners[max(winner.start, at - 1)] == index }
      }
    }
  }
}

proof fn repeats_from_earlier(ids: [Size], limits: Limits, streak: Streak, inner: Repeat) {
  require is_worthwhile(ids, streak, limits), could_fold(ids, inner, limits)
  require streak.start < inner.start,
    end_of(inner) <= streak.end,
    saving(inner) >= saving(repeat_in(streak))
  claim is_candidate(ids, inner.start - 1, inner.unit, inner.count, limits)

  // It has room to step on by the streak's unit, then by its own, and then back by the streak's.
  prove inner.unit * inner.count >= streak.unit + inner.unit
}

// If the best streak's unit were a repetition, the shorter unit would cover the same free ids and
// rank higher.
proof fn best_streak_is_shortest(
  ids: [Size],
  limits: Limits,
  chosen: Chosen,
  others: [Streak],
  streak: Streak,
) {
  require is_on_track(ids, limits, chosen.repeats, others + [streak])
  require is_free(chosen.owners, streak.start, streak.end)
  require every other in others { not ranks_above(repeat_in(other), repeat_in(streak)) }
  claim is_shortest(ids, streak.start, streak.unit)

  best = repeat_in(streak)
  prove every shorter in 1..streak.unit {
    streak.unit % shorter != 0
      or not has_period(ids, streak.start, streak.start + streak.unit, shorter)
  } by {
    if streak.unit % shorter == 0
        and has_period(ids, streak.start, streak.start + streak.unit, shorter) {
      shorter_period_goes_on(ids, streak.start, end_of(best), streak.unit, shorter)
      count = streak.unit / shorter * best.count
      finer = Repeat { start: streak.start, unit: shorter, count }
      better_rival_is_settled(ids, limits, chosen.repeats, others + [streak], finer)
      prove every index, winner in chosen.repeats { not prevails(winner, finer) } by {
        if prevails(winner, finer) {
          prove chosen.owners[max(winner.start, streak.start)] == index
        }
      }
    }
  }
}

proof fn shorter_period_goes_on(ids: [Size], start: Int, end: Int, unit: Int, shorter: Int) {
  require has_period(ids, start, end, unit), has_period(ids, start, start + unit, shorter)
  require unit % shorter == 0, shorter < unit
  claim has_period(ids, start, end, shorter)

  prove every at in start + shorter..end { ids[at] == ids[at - shorter] } by {
    if start + unit <= at < start + unit + shorter {
      rules.same_after_periods(ids, start, start + unit, shorter, at - unit, unit / shorter - 1)
    }
  }
}

proof fn chosen_are_apart(chosen: Chosen) {
  claim every j in 0..chosen.repeats.size {
    every i in 0..j {
      end_of(chosen.repeats[i]) <= chosen.repeats[j].start
        or end_of(chosen.repeats[j]) <= chosen.repeats[i].start
    }
  }
}

// Each pass of the loop drops a streak or shortens one, so this shrinks.
spec fn total_length(streaks: [Streak]) -> Int {
  claim result >= 0

  streaks.sum(streak => streak.end - streak.start)
}

proof fn length_is_kept(streaks: [Streak], others: [Streak], streak: Streak) {
  require is_permutation(streaks, others + [streak])
  claim total_length(streaks) == total_length(others) + streak.end - streak.start
}
