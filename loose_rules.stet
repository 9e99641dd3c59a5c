// What a loose outline must be like. Each one has to pass `is_sound` before it's returned.

import ./loose_outline { LooseBlock, LooseEntry, LooseOutline, count_loose_lines, spec_loose_lines }
import ./rules { Limit }

pub fn is_sound(folded: LooseOutline, ids: [Size], min_count: Limit) -> Bool {
  proved require folded.size == ids.size
  claim if result {
    keeps_ids(folded, ids) and obeys_rules(folded.entries, ids, min_count)
  }

  shown = folded.expand()
  for at, line in shown {
    invariant every i in 0..at { ids.get(shown[i]) == ids[i] }

    if ids[line] != ids[at] { return false }
  }

  prove every at in 0..ids.size {
    every line: Size {
      if folded.shows(line, at) { line == shown[at] }
    }
  } by {
    folded.shows_once(line, shown[at], at)
  }

  are_worth_folding(folded.entries, ids, min_count)
}

fn are_worth_folding(entries: [LooseEntry], ids: [Size], min_count: Limit) -> Bool {
  claim if result { obeys_rules(entries, ids, min_count) }

  for entry in entries {
    :block(block) = entry else continue
    if block.round_count() < max(min_count, 2)
        or 1 + count_loose_lines(block.body) >= block.runs.sum(run => run.end - run.start)
        or copies_in(block.body, ids) > 1
        or not are_worth_folding(block.body, ids, min_count) {
      return false
    }
  }

  true
}

// Returns the most copies of the same lines that a body can be split into.
pub fn copies_in(body: [LooseEntry], ids: [Size]) -> Size {
  claim result >= 1 and (result > 1) == is_repetition(body, ids)

  for unit in 1..body.size {
    if body.size % unit == 0 and match_lines(body[..body.size - unit], body[unit..], ids) {
      return body.size / unit
    }
  }

  1
}

fn match_lines(these: [LooseEntry], those: [LooseEntry], ids: [Size]) -> Bool {
  claim result == same_lines(these, those, ids)

  if these.size != those.size { return false }
  for i, entry in these {
    is_same = match entry {
      :item(at) => those[i] is :item(other) and ids[at] == ids[other]
      :block(block) => those[i] is :block(other)
        and block.low == other.low
        and block.high == other.high
        and match_lines(block.body, other.body, ids)
    }

    if not is_same { return false }
  }

  true
}

// The claims above are written in terms of these definitions.

// Whether each line has the id of every position that it stands for.
pub spec fn keeps_ids(folded: LooseOutline, ids: [Size]) -> Bool {
  every at, id in ids {
    every line: Size {
      if folded.shows(line, at) { ids.get(line) == id }
    }
  }
}

// Whether every block, at any depth, is one that may be folded.
pub spec fn obeys_rules(entries: [LooseEntry], ids: [Size], min_count: Int) -> Bool {
  every entry in entries {
    if entry is :block(block) {
      may_fold(block, ids, min_count) and obeys_rules(block.body, ids, min_count)
    }
  }
}

pub spec fn may_fold(block: LooseBlock, ids: [Size], min_count: Int) -> Bool {
  block.round_count() >= max(min_count, 2)
    and 1 + spec_loose_lines(block.body) < block.runs.sum(run => run.end - run.start)
    and not is_repetition(block.body, ids)
}

// Whether some lines are fewer lines over and over.
pub spec fn is_repetition(body: [LooseEntry], ids: [Size]) -> Bool {
  any unit in 1..body.size {
    body.size % unit == 0 and same_lines(body[..body.size - unit], body[unit..], ids)
  }
}

// Whether two lists of entries have the same ids, counts and ranges.
pub spec fn same_lines(these: [LooseEntry], those: [LooseEntry], ids: [Size]) -> Bool {
  these.size == those.size and every i, entry in these {
    match entry {
      :item(at) => those[i] is :item(other) and ids.get(at) == ids.get(other)
      :block(block) => those[i] is :block(other)
        and block.low == other.low
        and block.high == other.high
        and same_lines(block.body, other.body, ids)
    }
  }
}
