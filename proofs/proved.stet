// The lemmas that proved.stet's claims need.

part of proved

// Whether items that are alike have the same id.
spec fn are_ids_of(ids: [Size], items: [Item]) -> Bool {
  ids.size == items.size and every a in 0..items.size {
    every b in 0..a {
      if are_alike(items, a, b) { ids[a] == ids[b] }
    }
  }
}

proof fn alike_lines_are_same(
  these: [LooseEntry],
  those: [LooseEntry],
  ids: [Size],
  items: [Item],
) {
  require are_ids_of(ids, items), read_alike(these, those, items)
  claim same_lines(these, those, ids)

  prove every i, entry in these {
    if entry is :block(block) and those[i] is :block(other) {
      same_lines(block.body, other.body, ids)
    }
  } by {
    if entry is :block(one) and those[i] is :block(two) {
      alike_lines_are_same(one.body, two.body, ids, items)
    }
  }
}

proof fn rules_hold_of_keys(entries: [LooseEntry], ids: [Size], items: [Item], min_count: Int) {
  require are_ids_of(ids, items), obeys_rules(entries, ids, min_count)
  claim are_worth_having(entries, items, min_count)

  prove every entry in entries {
    if entry is :block(block) { are_worth_having(block.body, items, min_count) }
  } by {
    if entry is :block(inner) { rules_hold_of_keys(inner.body, ids, items, min_count) }
  }

  prove every entry in entries {
    if entry is :block(block) {
      every unit in 1..block.body.size {
        if read_alike(block.body[..block.body.size - unit], block.body[unit..], items) {
          same_lines(block.body[..block.body.size - unit], block.body[unit..], ids)
        }
      }
    }
  } by {
    if entry is :block(inner) {
      prove every size in 1..inner.body.size {
        if read_alike(inner.body[..inner.body.size - size], inner.body[size..], items) {
          same_lines(inner.body[..inner.body.size - size], inner.body[size..], ids)
        }
      } by {
        alike_lines_are_same(inner.body[..inner.body.size - size], inner.body[size..], ids, items)
      }
    }
  }
}
