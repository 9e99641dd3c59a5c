// Loose folding, in the five steps that README.md gives:
// - Steps 1 and 2 find the loops (rounds.stet).
// - Steps 3 and 4 make blocks of them (loose_blocks.stet).
// - Step 5 takes the exact lines wherever those are no longer (loose_parts.stet).

import ./loose_blocks { entries_of_loops }
import ./loose_outline { LooseOutline, check_tiling, outline_from }
import ./loose_parts { is_nowhere_longer, shorter_parts }
import ./loose_rules { is_sound, keeps_ids, obeys_rules }
import ./outline { outline_of }
import ./rounds { match_rounds }
import ./rules { Limits }

// Returns the loose outline of some ids, with the exact one's lines wherever it's no shorter.
pub fn loose_outline_of(ids: [Size], limits: Limits) -> LooseOutline {
  claim result.size == ids.size and keeps_ids(result, ids)
  claim obeys_rules(result.entries, ids, limits.min_count)
  claim is_nowhere_longer(result.entries, outline_of(ids, limits).entries)

  entries = entries_of_loops(ids, match_rounds(ids, limits.max_block), limits.min_count)

  // Step 5's proof needs entries that cover the list, and nothing is proved of steps 1 to 4.
  check_tiling(entries, ids.size)
  folded = outline_from(shorter_parts(entries, outline_of(ids, limits).entries), ids.size)
  if not is_sound(folded, ids, limits.min_count) { panic("loose folding broke one of its rules") }
  folded
}
