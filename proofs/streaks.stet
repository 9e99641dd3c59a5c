// The lemmas that streaks.stet's claims need.

part of streaks

// What a match of the ids after the middle says about the whole list.
proof fn match_ahead(ids: [Size], middle: Int, high: Int, text_start: Int, offset: Int, size: Int) {
  require 0 <= text_start <= middle <= high <= ids.size
  require is_longest_match(ids[middle..high], ids[text_start..high], offset, size)

  spec other = text_start + offset
  claim every at in middle..middle + size { ids[at] == ids[at - middle + other] }
  claim every at in other..other + size { ids[at] == ids[at - other + middle] }
  claim max(middle, other) + size == high or ids[middle + size] != ids[other + size]
}

// The same for the ids before the middle, which are matched backward.
proof fn match_behind(
  ids: [Size],
  reversed: [Size],
  low: Int,
  middle: Int,
  text_end: Int,
  offset: Int,
  size: Int,
) {
  require 0 <= low <= middle <= text_end <= ids.size, is_reverse(reversed, ids)
  require is_longest_match(
    reversed[ids.size - middle..ids.size - low],
    reversed[ids.size - text_end..ids.size - low],
    offset,
    size,
  )

  spec other = text_end - offset
  claim every at in middle - size..middle { ids[at] == ids[at - middle + other] }

  claim every at in other - size..other { ids[at] == ids[at - other + middle] }

  claim min(middle, other) - size == low or ids[middle - size - 1] != ids[other - size - 1]
}

// A streak that shares a whole unit with a stretch is that stretch, as neither can stop first.
proof fn stretch_is_the_only_streak(
  ids: [Size],
  stretch: Streak,
  low: Int,
  high: Int,
  shared: Int,
) {
  require is_stretch(ids, stretch, low, high), stretch.start <= shared <= stretch.end - stretch.unit
  claim every streak: Streak {
    if is_stretch(ids, streak, 0, ids.size)
        and streak.unit == stretch.unit
        and low <= streak.start <= shared
        and shared + streak.unit <= streak.end <= high {
      streak == stretch
    }
  }
}
