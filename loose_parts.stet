// Step 5 of loose folding: chooses between the loose lines and the exact ones, part by part.

part proofs/loose_parts

import ./loose_outline { LooseEntry, PlannedRun, block_from, count_loose_lines, spec_loose_lines }
import ./outline { Entry, count_exact_lines, spec_exact_lines }

// Cuts two outlines wherever an entry starts in both. Of each part, it returns the loose entries if
// they have fewer lines, and otherwise the exact ones.
pub fn shorter_parts(take loose: List<LooseEntry>, exact: [Entry]) -> List<LooseEntry> {
  spec size = exact_prefix_end(exact, exact.size)
  proved require loose_outline.tiles(loose, 0, size) and outline.tiles(exact, 0, size)
  claim is_nowhere_longer(result, exact)

  proof loose_outline.tiles_stay_inside(loose, 0, size)
  proof outline.tiles_are_in_order(exact, 0, size)
  var chosen = List<LooseEntry>(), part = List<LooseEntry>(), from = 0, to = 0
  for done, entry in take loose {
    // The parts before `exact[from]` are settled, and the next one has no cut in it so far.
    invariant is_chosen(chosen, exact[..from], 0, exact_prefix_end(exact, from))
    invariant is_open_part(part, exact, from, to, loose_prefix_end(old loose, done))

    end = entry.end()
    part.push(entry)
    while to < exact.size and exact[to].start() < end { to += 1 }
    if exact[to - 1].end() != end { continue }

    rival = exact[from..to]
    if count_loose_lines(part) >= count_exact_lines(rival) {
      part = loosened(rival, [0])
      proof exact_part_is_chosen(part, rival, exact_prefix_end(exact, from), end)
    } else {
      proof loose_part_is_chosen(part, exact, from, to, end)
    }

    proof parts_join(chosen, part, exact, from, to)
    chosen.append(replace(edit part, []))
    from = to
  }

  chosen
}

// Returns exact entries as loose ones. They're repeated at each of these distances, from 0 up.
fn loosened(exact: [Entry], distances: [Size]) -> List<LooseEntry> {
  claim spec_loose_lines(result) == spec_exact_lines(exact)
  claim if distances.get(0) == 0 { has_same_lines(result, exact) }

  var entries = List<LooseEntry>()
  for entry in exact {
    match entry {
      :item(at) => entries.push(:item(at))
      :block(block) => {
        planned = distances.map(far => PlannedRun { start: block.start + far, count: block.count })
        inner =
          distances.flat_map(far => List.filled_by(block.count, i => Size(far + i * block.unit)))
        entries.push(:block(block_from(planned, loosened(block.body, inner))))
      }
    }
  }

  entries
}

// Whether the entries have no more lines than the exact ones, between any two cuts.
pub spec fn is_nowhere_longer(entries: [LooseEntry], exact: [Entry]) -> Bool {
  every i: Int, j: Int, k: Int, l: Int {
    if i <= k and j <= l and is_cut(entries, exact, i, j) and is_cut(entries, exact, k, l) {
      spec_loose_lines(entries[i..k]) <= spec_exact_lines(exact[j..l])
    }
  }
}

// Whether two entries start at the same position, or else both lists end there.
spec fn is_cut(entries: [LooseEntry], exact: [Entry], i: Int, j: Int) -> Bool {
  if i == entries.size { return j == exact.size }
  0 <= i < entries.size
    and 0 <= j < exact.size
    and loose_outline.start_of(entries[i]) == outline.start_of(exact[j])
}
