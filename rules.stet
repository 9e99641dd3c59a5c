// What may be folded. Each repeat that the search proposes has to pass `is_foldable`. It's proved
// that they all do, but the check keeps an outline sound while someone is changing the search.

part proofs/rules

pub type Limit = Int where it >= 0

// What the caller allows: blocks of at most `max_block` items, repeated at least `min_count` times.
pub data Limits { max_block: Limit, min_count: Limit }

// `count` repetitions of a block of `unit` ids, back to back.
pub data Repeat { start: Size, unit: Size, count: Size }

pub fn Repeat.end(self) -> Size { @start + @unit * @count }

// Folding drops every repetition but the first, and adds a line for the count.
pub fn Repeat.lines_saved(self) -> Int { @unit * (@count - 1) - 1 }

pub fn Limits.allow(self, repeat: Repeat) -> Bool {
  repeat.unit <= @max_block and repeat.count >= @min_count and repeat.lines_saved() > 0
}

// Whether `ids[start..end]` is the same `unit` ids over and over.
pub spec fn has_period(ids: [Size], start: Int, end: Int, unit: Int) -> Bool {
  0 <= start <= end <= ids.size
    and unit >= 1
    and every at in start + unit..end { ids[at] == ids[at - unit] }
}

// Whether a block isn't itself a repetition of a shorter one.
pub spec fn is_shortest(ids: [Size], start: Int, unit: Int) -> Bool {
  every shorter in 1..unit {
    unit % shorter != 0 or not has_period(ids, start, start + unit, shorter)
  }
}

// Whether some ids repeat within the limits, and folding them would save a line.
pub spec fn is_candidate(ids: [Size], start: Int, unit: Int, count: Int, limits: Limits) -> Bool {
  has_period(ids, start, start + unit * count, unit)
    and unit <= limits.max_block
    and count >= limits.min_count
    and 1 + unit < unit * count
}

pub spec fn may_fold(ids: [Size], start: Int, unit: Int, count: Int, limits: Limits) -> Bool {
  is_candidate(ids, start, unit, count, limits) and is_shortest(ids, start, unit)
}

pub fn is_foldable(ids: [Size], repeat: Repeat, limits: Limits) -> Bool {
  claim result == may_fold(ids, repeat.start, repeat.unit, repeat.count, limits)

  Repeat { start, unit, .. } = repeat
  if not limits.allow(repeat) or not repeats_every(ids, start, repeat.end(), unit) { return false }

  // A block that's six equal parts is also two, so only primes are tried. At most log2(unit) of
  // them divide it, which keeps folding within O(n log n).
  for parts in 2..=unit {
    invariant every tried in 2..parts { not splits_into(ids, start, unit, tried) }

    if unit % parts != 0 { continue }
    if factor_of(parts) is some(factor) {
      proof splits_into_fewer(ids, start, unit, parts, factor)
    } else if repeats_every(ids, start, start + unit, unit / parts) {
      return false
    }
  }

  proof unsplit_is_shortest(ids, start, unit)
  true
}

// Returns none for a prime.
fn factor_of(number: Size) -> Size? {
  claim if result is some(factor) { 2 <= factor < number and number % factor == 0 }

  for factor in 2..number {
    if number % factor == 0 { return factor }
  }

  none
}

fn repeats_every(ids: [Size], start: Size, end: Size, unit: Size) -> Bool {
  claim result == has_period(ids, start, end, unit)

  if unit == 0 or start > end or end > ids.size { return false }
  for at in start + unit..end {
    if ids[at] != ids[at - unit] { return false }
  }

  true
}
