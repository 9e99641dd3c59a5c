// Why rules.stet only has to try splitting a block into a prime number of parts.

part of rules

// Whether a block is `parts` repetitions of a shorter one.
spec fn splits_into(ids: [Size], start: Int, unit: Int, parts: Int) -> Bool {
  parts >= 2 and unit % parts == 0 and has_period(ids, start, start + unit, unit / parts)
}

proof fn splits_into_fewer(ids: [Size], start: Int, unit: Int, parts: Int, factor: Int) {
  require 2 <= factor < parts, parts % factor == 0
  claim if splits_into(ids, start, unit, parts) { splits_into(ids, start, unit, factor) }

  if splits_into(ids, start, unit, parts) {
    shorter = unit / parts
    periods = parts / factor
    prove every at in start + shorter * periods..start + unit {
      ids[at] == ids[at - shorter * periods]
    } by {
      same_after_periods(ids, start, start + unit, shorter, at - shorter * periods, periods)
    }
  }
}

proof fn unsplit_is_shortest(ids: [Size], start: Int, unit: Int) {
  require every parts in 2..=unit { not splits_into(ids, start, unit, parts) }
  claim is_shortest(ids, start, unit)

  prove every shorter in 1..unit {
    unit % shorter != 0 or not has_period(ids, start, start + unit, shorter)
  } by {
    if unit % shorter == 0 {
      parts = unit / shorter
      prove not splits_into(ids, start, unit, parts)
    }
  }
}

pub proof fn same_after_periods(
  ids: [Size],
  start: Int,
  end: Int,
  unit: Int,
  at: Int,
  periods: Int,
) {
  require has_period(ids, start, end, unit), periods >= 0, start <= at, at + unit * periods < end
  claim ids[at + unit * periods] == ids[at]
  decreases periods

  if periods > 0 { same_after_periods(ids, start, end, unit, at, periods - 1) }
}
