// The lemmas that loose_parts.stet's claims need.

part of loose_parts

// The position that the first `count` entries reach.
spec fn exact_prefix_end(exact: [Entry], count: Int) -> Int {
  if 1 <= count <= exact.size { outline.end_of(exact[count - 1]) } else { 0 }
}

spec fn loose_prefix_end(entries: [LooseEntry], count: Int) -> Int {
  if 1 <= count <= entries.size { loose_outline.end_of(entries[count - 1]) } else { 0 }
}

// Whether both lists of entries begin at `start`, and each entry starts in `start..end`.
spec fn lie_in(entries: [LooseEntry], exact: [Entry], start: Int, end: Int) -> Bool {
  if entries.is_empty() { return exact.is_empty() and start == end }
  not exact.is_empty()
    and loose_outline.start_of(entries[0]) == start
    and outline.start_of(exact[0]) == start
    and (every entry in entries { start <= loose_outline.start_of(entry) < end })
    and every entry in exact { start <= outline.start_of(entry) < end }
}

// Whether some entries will do in place of the exact ones for `start..end`.
spec fn is_chosen(entries: [LooseEntry], exact: [Entry], start: Int, end: Int) -> Bool {
  lie_in(entries, exact, start, end) and is_nowhere_longer(entries, exact)
}

// Whether a part and `exact[from..to]` start together, and at no other position up to `end`.
spec fn has_no_inner_cut(part: [LooseEntry], exact: [Entry], from: Int, to: Int, end: Int) -> Bool {
  0 <= from < to <= exact.size
    and not part.is_empty()
    and loose_outline.start_of(part[0]) == exact_prefix_end(exact, from)
    and (every entry in part {
      exact_prefix_end(exact, from) <= loose_outline.start_of(entry) < end
    })
    and (every j in from..to { outline.start_of(exact[j]) < end })
    and every i in 1..part.size {
      every j in from..to {
        loose_outline.start_of(part[i]) != outline.start_of(exact[j])
      }
    }
}

// Whether a part has been read up to `end`, and isn't complete yet.
spec fn is_open_part(part: [LooseEntry], exact: [Entry], from: Int, to: Int, end: Int) -> Bool {
  if part.is_empty() { return from == to and exact_prefix_end(exact, to) == end }
  has_no_inner_cut(part, exact, from, to, end)
    and exact_prefix_end(exact, to) != end
    and (to == exact.size or exact_prefix_end(exact, to) > end)
}

// Whether each entry starts where its exact one does, and has as many lines.
spec fn has_same_lines(entries: [LooseEntry], exact: [Entry]) -> Bool {
  entries.size == exact.size and every i, entry in exact {
    loose_outline.start_of(entries[i]) == outline.start_of(entry) and match entry {
      :item(_) => entries[i] is :item(_)
      :block(block) =>
        entries[i] is :block(other) and spec_loose_lines(other.body) == spec_exact_lines(block.body)
    }
  }
}

proof fn exact_part_is_chosen(part: [LooseEntry], exact: [Entry], start: Int, end: Int) {
  require has_same_lines(part, exact), outline.tiles(exact, start, end)
  claim is_chosen(part, exact, start, end)

  outline.tiles_are_in_order(exact, start, end)
  prove every i: Int, j: Int, k: Int, l: Int {
    if i <= k and j <= l and is_cut(part, exact, i, j) and is_cut(part, exact, k, l) {
      spec_loose_lines(part[i..k]) <= spec_exact_lines(exact[j..l])
    }
  }
}

proof fn loose_part_is_chosen(part: [LooseEntry], exact: [Entry], from: Int, to: Int, end: Int) {
  require outline.tiles(exact, 0, exact_prefix_end(exact, exact.size))
  require has_no_inner_cut(part, exact, from, to, end)
  require spec_loose_lines(part) <= spec_exact_lines(exact[from..to])
  claim is_chosen(part, exact[from..to], exact_prefix_end(exact, from), end)

  outline.tiles_are_in_order(exact, 0, exact_prefix_end(exact, exact.size))
}

proof fn parts_join(chosen: [LooseEntry], part: [LooseEntry], exact: [Entry], from: Int, to: Int) {
  require 0 <= from < to <= exact.size
  require is_chosen(chosen, exact[..from], 0, exact_prefix_end(exact, from))
  require is_chosen(
    part,
    exact[from..to],
    exact_prefix_end(exact, from),
    exact_prefix_end(exact, to),
  )
  claim is_chosen(chosen + part, exact[..to], 0, exact_prefix_end(exact, to))

  spec both = chosen + part
  spec n = chosen.size

  // Each cut is one of the earlier parts', or one of the new part's.
  prove every i: Int, j: Int {
    if is_cut(both, exact[..to], i, j) {
      if i < n {
        j < from and is_cut(chosen, exact[..from], i, j)
      } else {
        j >= from and is_cut(part, exact[from..to], i - n, j - from)
      }
    }
  }

  prove is_cut(chosen, exact[..from], n, from) and is_cut(part, exact[from..to], 0, 0)
  prove every i: Int, j: Int, k: Int, l: Int {
    if i <= k and j <= l and is_cut(both, exact[..to], i, j) and is_cut(both, exact[..to], k, l) {
      spec_loose_lines(both[i..k]) <= spec_exact_lines(exact[..to][j..l])
    }
  } by {
    // The cuts are both in the earlier parts, both in the new one, or one in each.
    if k < n {
      prove both[i..k] == chosen[i..k] and exact[..to][j..l] == exact[..from][j..l]
    } else if i >= n {
      prove both[i..k] == part[i - n..k - n]
        and exact[..to][j..l] == exact[from..to][j - from..l - from]
    } else {
      prove both[i..k] == chosen[i..n] + part[0..k - n]
      prove spec_loose_lines(chosen[i..n]) <= spec_exact_lines(exact[..from][j..from])
      prove spec_loose_lines(part[0..k - n]) <= spec_exact_lines(exact[from..to][0..l - from])
    }
  }
}

// Two outlines of the same list start together and end together.
internal proof fn whole_is_no_longer(loose: loose_outline.LooseOutline, exact: outline.Outline) {
  require loose.size == exact.size, is_nowhere_longer(loose.entries, exact.entries)
  claim spec_loose_lines(loose.entries) <= spec_exact_lines(exact.entries)

  loose_outline.tiles_stay_inside(loose.entries, 0, loose.size)
  outline.tiles_are_in_order(exact.entries, 0, exact.size)

  // So the whole list lies between two cuts.
  prove is_cut(loose.entries, exact.entries, 0, 0)
  prove is_cut(loose.entries, exact.entries, loose.entries.size, exact.entries.size)
}
