// The lemmas that views.stet's claims need.

part of loose_outline

proof fn is_narrowed_from_itself(block: LooseBlock) {
  claim is_narrowed_from(block, block, 0, block.runs.size)

  prove every entry in block.body {
    if entry is :block(inner) { is_narrowed_from(inner, inner, 0, inner.runs.size) }
  } by {
    if entry is :block(one) { is_narrowed_from_itself(one) }
  }
}

// The rounds `first..beyond` of a block that was narrowed from another are some of that one's
// rounds.
proof fn narrowing_twice(
  entries: [LooseEntry],
  kept: LooseBlock,
  whole: LooseBlock,
  from: Int,
  to: Int,
  first: Int,
  beyond: Int,
) {
  require is_narrowed_from(kept, whole, from, to), is_narrowed(entries, kept, first, beyond)

  spec skipped = whole.runs[from].first_round
  claim is_narrowed(entries, whole, skipped + first, skipped + beyond)

  prove every i in 0..whole.body.size {
    is_narrowed_entry(entries[i], whole, i, skipped + first, skipped + beyond)
  } by {
    prove is_narrowed_entry(kept.body[i], whole, i, skipped, rounds_before(whole.runs, to))
    prove is_narrowed_entry(entries[i], kept, i, first, beyond)
    if entries[i] is :block(least)
        and kept.body[i] is :block(less)
        and whole.body[i] is :block(inner) {
      narrowing_twice(
        least.body,
        less,
        inner,
        skipped,
        rounds_before(whole.runs, to),
        less.runs[first].first_round,
        rounds_before(less.runs, beyond),
      )
      prove is_renumbered(
        least.runs,
        inner.runs[skipped + first..skipped + beyond],
        inner.runs[skipped + first].first_round,
      )
      prove has_rounds_of(least, inner, skipped + first, skipped + beyond)
    }
  }
}
