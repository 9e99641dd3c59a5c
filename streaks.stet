// Finds the stretches of a list that repeat, in O(n log n) time however long their units are.
//
// This is Main and Lorentz's method: find the streaks that cross the middle of the list, and then
// do the same in each half.

part proofs/streaks

import ./rules { Limit, has_period }

// A stretch in which each id equals the one `unit` places after it. Its last repetition may be
// incomplete.
pub data Streak { start: Size, end: Size, unit: Size } where start < end and unit >= 1

// The number of whole repetitions.
pub fn Streak.count(self) -> Int { (@end - @start) / @unit }

// Returns each streak that has two or more repetitions of at most `max_unit` ids, and can't be made
// longer at either end. They're in no particular order. `a a a a` is a streak of `a` and one of
// `a a`, but even so there are fewer than two streaks for each id.
pub fn find_streaks(ids: [Size], max_unit: Limit) -> List<Streak> {
  claim every streak in result { is_streak(ids, streak, max_unit) }
  claim every streak: Streak {
    if is_streak(ids, streak, max_unit) { result.has(streak) }
  }

  var search = Search { ids, reversed: ids.reversed(), max_unit }
  search.add_streaks_within(0, ids.size)
  take search.found
}

type Search { ids: [Size], reversed: List<Size>, max_unit: Limit, found: List<Streak> = [] }
  claim is_reverse(@reversed, @ids)
  claim every streak in @found { is_streak(@ids, streak, @max_unit) }
  claim every method {
    @ids == old @ids and @max_unit == old @max_unit and (old @found).is_prefix_of(@found)
  }

fn Search.add_streaks_within(edit self, low: Size, high: Size) {
  proved require low <= high <= @ids.size
  claim every streak: Streak {
    if is_streak(@ids, streak, @max_unit) and low <= streak.start and streak.end <= high {
      @found.has(streak)
    }
  }

  decreases max(high - low - 1, 0).bit_width()

  if high - low < 2 { return }
  middle = low + (high - low) / 2
  @add_streaks_across(low, middle, high)
  @add_streaks_within(low, middle)
  @add_streaks_within(middle, high)
}

// Adds the streaks within `low..high` that have ids on both sides of `middle`. Each has a whole
// unit that starts or ends there, so it's found by how far the ids match, ahead and behind, at
// `middle` and one unit away from it.
fn Search.add_streaks_across(edit self, low: Size, middle: Size, high: Size) {
  proved require low < middle < high <= @ids.size
  claim every streak: Streak {
    if is_streak(@ids, streak, @max_unit) and low <= streak.start < middle < streak.end <= high {
      @found.has(streak)
    }
  }

  size = @ids.size
  left_reach = min(@max_unit, middle - low)
  right_reach = min(@max_unit, high - middle)
  ahead = Pattern.new(@ids[middle..high], @max_unit)
  behind = Pattern.new(@reversed[size - middle..size - low], @max_unit)
  ahead_of_left = ahead.matches_in(@ids[middle - left_reach..high], left_reach)
  behind_right = behind.matches_in(@reversed[size - middle - right_reach..size - low], right_reach)

  for unit in 1..=right_reach {
    invariant every wanted: Streak {
      if is_streak(@ids, wanted, unit - 1)
          and low <= wanted.start < middle
          and middle + wanted.unit <= wanted.end <= high {
        @found.has(wanted)
      }
    }

    start = middle - behind_right[right_reach - unit]
    streak = Streak { start, end: middle + unit + ahead.overlaps[unit], unit }

    // The match behind the middle was made on the reversed ids.
    proof match_behind(
      @ids,
      @reversed,
      low,
      middle,
      middle + right_reach,
      right_reach - unit,
      middle - start,
    )

    // Together, the two matches say that the streak repeats and can't be made longer.
    prove is_stretch(@ids, streak, low, high)

    // No other streak of this unit can cover the unit after the middle, so none is missed.
    proof stretch_is_the_only_streak(@ids, streak, low, high, middle)
    if start < middle and is_whole_streak(@ids, streak) { @found.push(streak) }
  }

  for unit in 1..=left_reach {
    invariant every wanted: Streak {
      if is_streak(@ids, wanted, @max_unit)
          and low <= wanted.start < middle < wanted.end <= high
          and (wanted.unit < unit or middle + wanted.unit <= wanted.end) {
        @found.has(wanted)
      }
    }

    end = middle + ahead_of_left[left_reach - unit]
    streak = Streak { start: middle - unit - behind.overlaps[unit], end, unit }
    proof match_ahead(@ids, middle, high, middle - left_reach, left_reach - unit, end - middle)
    proof match_behind(@ids, @reversed, low, middle, middle, unit, behind.overlaps[unit])

    // Likewise for the unit before the middle.
    proof stretch_is_the_only_streak(@ids, streak, low, high, middle - unit)

    // One that also has a whole unit after the middle was added above.
    if middle < end < middle + unit and is_whole_streak(@ids, streak) { @found.push(streak) }
  }
}

// Whether a streak repeats, and stops at both ends. One that goes on beyond the part being searched
// crosses the middle of a larger part, and is found there.
fn is_whole_streak(ids: [Size], streak: Streak) -> Bool {
  streak.end - streak.start >= 2 * streak.unit
    and (streak.start == 0 or ids[streak.start - 1] != ids[streak.start - 1 + streak.unit])
    and (streak.end == ids.size or ids[streak.end] != ids[streak.end - streak.unit])
}

// Some ids, prepared for the Z algorithm. `overlaps[shift]` is the length of the prefix that `ids`
// and `ids[shift..]` share.
type Pattern { ids: [Size], overlaps: List<Size> }
  claim every shift, size in @overlaps { is_longest_match(@ids, @ids, shift, size) }

fn Pattern.new(ids: [Size], max_shift: Limit) -> Pattern {
  claim result.ids == ids and result.overlaps.size == min(max_shift, ids.size) + 1

  var overlaps = List<Size>.filled(min(max_shift, ids.size) + 1, ids.size), known = Match {}
  for shift in 1..overlaps.size { overlaps[shift] = known.advance(ids, overlaps, ids, shift) }
  Pattern { ids, overlaps }
}

// Returns how much of the pattern appears at each of the first `count` positions of `text`. `count`
// can be at most the pattern's `max_shift`.
fn Pattern.matches_in(self, text: [Size], count: Size) -> List<Size> {
  proved require count <= text.size and min(count, @ids.size) < @overlaps.size
  claim result.size == count
  claim every at, size in result { is_longest_match(@ids, text, at, size) }

  var known = Match {}
  List.filled_by(count, at => known.advance(@ids, @overlaps, text, at))
}

// A part of a text that's known to equal the start of a pattern.
type Match { start: Size = 0, end: Size = 0 }

// Returns how much of the pattern appears in the text at `at`, and keeps whichever match reaches
// further. The ids inside the known match aren't compared again, which makes a whole pass linear.
fn Match.advance(edit self, pattern: [Size], overlaps: [Size], text: [Size], at: Size) -> Size {
  proved require @start <= at <= text.size and is_match(pattern, text, @start, @end - @start)
  proved require if at < @end {
    at - @start < overlaps.size and is_match(pattern, pattern, at - @start, overlaps[at - @start])
  }

  claim is_longest_match(pattern, text, at, result)
  claim self == old self or (@start == at and @end == at + result)

  var size = if at < @end { min(overlaps[at - @start], @end - at) } else { 0 }
  while size < pattern.size and at + size < text.size and pattern[size] == text[at + size] {
    size += 1
  }

  if at + size > @end { self = Match { start: at, end: at + size } }
  size
}

// The claims above are written in terms of these definitions.

// Whether a streak has the period of its unit, and can't be made longer within `low..high`.
pub spec fn is_stretch(ids: [Size], streak: Streak, low: Int, high: Int) -> Bool {
  0 <= low <= streak.start
    and streak.start + streak.unit <= streak.end <= high <= ids.size
    and has_period(ids, streak.start, streak.end, streak.unit)
    and (streak.start == low or ids[streak.start - 1] != ids[streak.start - 1 + streak.unit])
    and (streak.end == high or ids[streak.end] != ids[streak.end - streak.unit])
}

pub spec fn is_streak(ids: [Size], streak: Streak, max_unit: Int) -> Bool {
  is_stretch(ids, streak, 0, ids.size)
    and streak.end - streak.start >= 2 * streak.unit
    and streak.unit <= max_unit
}

spec fn is_reverse(reversed: [Size], ids: [Size]) -> Bool {
  reversed.size == ids.size and every at, id in reversed { id == ids[ids.size - 1 - at] }
}

// Whether the pattern's first `size` ids appear in the text at `at`.
spec fn is_match(pattern: [Size], text: [Size], at: Int, size: Int) -> Bool {
  0 <= size <= pattern.size
    and 0 <= at <= text.size - size
    and every i in 0..size { pattern[i] == text[at + i] }
}

spec fn is_longest_match(pattern: [Size], text: [Size], at: Int, size: Int) -> Bool {
  is_match(pattern, text, at, size)
    and (size == pattern.size or at + size == text.size or pattern[size] != text[at + size])
}
