// Steps 1 and 2 of loose folding: finds the loops, by matching rounds of each length in turn,
// shortest first.

import ./rules { Limit }

// Returns, for each position, the index of the item that stands for it among those that are still
// shown. That's one more than for the position before it, except where a loop goes round again. So
// `c w w t c w t` gives 0, 1, 1, 2, 0, 1, 2.
pub fn match_rounds(ids: [Size], max_length: Limit) -> List<Size> {
  var matcher = Matcher {
    shown: List.filled_by(ids.size, at => Slot { id: ids[at], position: at }),
    rewinds: List.filled(ids.size, 0),
  }

  for length in 1..=max_length {
    if 2 * length > matcher.shown.size { break }
    matcher.fold_rounds(length)
  }

  var places = List.filled(ids.size, Size(0))
  for at in 1..ids.size { places[at] = places[at - 1] + 1 - matcher.rewinds[at] }
  places
}

// An item that's still shown. `reach` is the length of the longest block that starts with it, or 0.
// `room` is what's left, from it on, of the shortest block that holds both it and the item before.
data Slot { id: Size, position: Size, reach: Size = 0, room: Size = no_block }

const no_block: Size = Size.largest()

// Whether two items can have the same place in their rounds. Two blocks overlap with neither inside
// the other just if one starts inside the other and runs past its end.
fn lines_up(a: Slot, b: Slot) -> Bool { a.id == b.id and a.reach <= b.room and b.reach <= a.room }

// Whether a round can start or end just before `at` without cutting a block.
fn is_gap(shown: [Slot], at: Size) -> Bool { at == shown.size or shown[at].room == no_block }

// `rewinds` has a block's length at each position where it goes round again, and 0 elsewhere.
type Matcher { shown: List<Slot>, rewinds: List<Size> }

// Makes the blocks of one length, from left to right. Only each one's first round stays shown.
fn Matcher.fold_rounds(edit self, length: Size) {
  var kept = 0, next = 0
  while find_pair(@shown, next, length) is some(start) {
    end = @make_block(start, length)
    @shown.copy_items(next, kept, start + length - next)
    kept += start + length - next
    next = end
  }

  @shown.remove_range(kept, next)
}

// Returns the first start, from `from` on, of two rounds that match back to back.
//
// Each round is read from its end, since an item that doesn't line up rules out every start up to
// it. So most lengths need only a few looks for each `length` items, and no item needs two.
fn find_pair(shown: [Slot], from: Size, length: Size) -> Size? {
  var start = from, lined_up_to = from
  while start + 2 * length <= shown.size {
    var at = start + length
    while at > lined_up_to and lines_up(shown[at - 1], shown[at - 1 + length]) { at -= 1 }
    is_match = at == lined_up_to
    lined_up_to = start + length
    if not is_match {
      start = at
    } else if [0, length, 2 * length].all(offset => is_gap(shown, start + offset)) {
      return start
    } else {
      start += 1
    }
  }

  none
}

// Makes a block of the round at `start` and as many after it as match, and returns where they end.
// The first round takes on the inner blocks of each one that joins, so later ones must fit them
// all.
fn Matcher.make_block(edit self, start: Size, length: Size) -> Size {
  var end = start + length
  while can_join(@shown, start, end, length) {
    @rewinds[@shown[end].position] = length
    for i in 0..length {
      joining = @shown[end + i]
      edit first = @shown[start + i]
      first.reach = max(first.reach, joining.reach)
      first.room = min(first.room, joining.room)
    }

    end += length
  }

  @shown[start].reach = length
  for i in 1..length {
    @shown[start + i].room = min(@shown[start + i].room, length - i)
  }

  end
}

fn can_join(shown: [Slot], first: Size, next: Size, length: Size) -> Bool {
  if next + length > shown.size or not is_gap(shown, next + length) { return false }
  for i in 0..length {
    if not lines_up(shown[first + i], shown[next + i]) { return false }
  }

  true
}
