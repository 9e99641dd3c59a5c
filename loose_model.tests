// A slow, plain loose folder, written from the words of the five steps in README.md. It shares
// no code with the package. Each letter is an item, and a capital is important.

import ./model { plain_outline }

// A line, with all that it stands for: an item's positions, or the start and count of each run.
pub type Line = item(List<Size>) | block(List<(Size, Size)>, List<Line>)

// The items as they're folded. A block keeps every one of its rounds.
type Node = item(Size) | block(List<List<Node>>)

// A part of the items that a round shows.
data Stretch { from: Int, to: Int }

pub fn plain_loose_outline(word: Str, max_block: Int, min_count: Int) -> List<Line> {
  var nodes = List.filled_by(word.size, at => Node.item(at))
  for length in 1..=min(max_block, word.size) {
    if 2 * length > shown(nodes).size { break }
    nodes = folded_at(word, nodes, length)
  }

  loose = lines_of([nodes], max(min_count, 2)).map(line => with_fewest_lines(word, line))
  exact = lines_of([read_nodes(plain_outline(word, max_block, min_count), 0).nodes], 2)
  best_of_each_part(loose, exact)
}

// The positions of the items that some nodes show.
fn shown(nodes: [Node]) -> List<Size> {
  nodes.flat_map(node => match node {
    :item(at) => [at]
    :block(rounds) => shown(rounds[0])
  })
}

fn length_of(node: Node) -> Int {
  match node {
    :item(_) => 1
    :block(rounds) => rounds[0].sum(length_of)
  }
}

// Steps 1 and 2, for one length.
fn folded_at(word: Str, nodes: [Node], length: Int) -> List<Node> {
  var folded = List<Node>(), at = 0
  while at < nodes.size {
    var rounds = List<List<Node>>(), end = at
    while round_from(word, nodes[end..], length) is some(round)
        and rounds.all(taken => is_match(word, taken, round)) {
      end += round.size
      rounds.push(round)
    }

    if rounds.size >= 2 {
      for inner in rounds.flat_map(round => blocks_in(round, 0)) {
        rounds = rounds.map(round => with_block(round, inner))
      }

      folded.push(:block(rounds))
      at = end
    } else {
      folded.push(nodes[at])
      at += 1
    }
  }

  folded
}

fn round_from(word: Str, nodes: [Node], length: Int) -> List<Node>? {
  var total = 0
  for i, node in nodes {
    if node is :item(at) and word[at] is 'A'..='Z' { return none }
    total += length_of(node)
    if total == length { return copy nodes[..i + 1] }
  }

  none
}

fn is_match(word: Str, these: [Node], those: [Node]) -> Bool {
  shown(these).map(at => word[at]) == shown(those).map(at => word[at])
    and blocks_in(these, 0).all(a => blocks_in(those, 0).all(b => {
      a.to <= b.from or b.to <= a.from or is_inside(a, b) or is_inside(b, a)
    }))
}

fn is_inside(a: Stretch, b: Stretch) -> Bool { b.from <= a.from and a.to <= b.to }

// The blocks at every depth. Each block's rounds have been given the same ones.
fn blocks_in(nodes: [Node], start: Int) -> List<Stretch> {
  var blocks = List<Stretch>(), from = start
  for node in nodes {
    to = from + length_of(node)
    if node is :block(rounds) {
      blocks += [Stretch { from, to }] + blocks_in(rounds[0], from)
    }

    from = to
  }

  blocks
}

// Makes a stretch a block with a count of 1, unless it's a block already.
fn with_block(nodes: [Node], wanted: Stretch) -> List<Node> {
  var before = List<Node>(), inside = List<Node>(), after = List<Node>(), from = 0
  for i, node in nodes {
    own = Stretch { from, to: from + length_of(node) }
    if node is :block(rounds) and is_inside(wanted, own) {
      if wanted == own { return copy nodes }
      moved = Stretch { from: wanted.from - from, to: wanted.to - from }
      return before + [Node.block(rounds.map(round => with_block(round, moved)))] + nodes[i + 1..]
    }

    if own.to <= wanted.from {
      before.push(node)
    } else if own.to <= wanted.to {
      inside.push(node)
    } else {
      after.push(node)
    }

    from = own.to
  }

  before + [Node.block([inside])] + after
}

// Step 3: the lines that stand for some rounds, which all have the same blocks.
fn lines_of(rounds: [List<Node>], min_count: Int) -> List<Line> {
  var lines = List<Line>()
  for i in 0..rounds[0].size {
    var positions = List<Size>(), runs = List<List<List<Node>>>()
    for round in rounds {
      match round[i] {
        :item(at) => positions.push(at)
        :block(run) => runs.push(run)
      }
    }

    if runs.is_empty() {
      lines.push(:item(positions))
      continue
    }

    count = runs[0].size
    is_one_item_twice = count == 2 and length_of(rounds[0][i]) == 1
    if runs.all(run => run.size == count) and (count < min_count or is_one_item_twice) {
      for index in 0..count {
        lines.append(lines_of(runs.map(run => run[index]), min_count))
      }
    } else {
      body = lines_of(runs.flatten(), min_count)
      lines.push(:block(runs.map(run => (shown(run[0])[0], Size(run.size))), body))
    }
  }

  lines
}

// Step 4.
fn with_fewest_lines(word: Str, line: Line) -> Line {
  :block(runs, old_body) = line else return line
  body = old_body.map(inner => with_fewest_lines(word, inner))
  for size in 1..body.size {
    copies = body.size / size
    if written(word, body[..size]).repeat(copies) == written(word, body) {
      var fewer = copy body[..size]
      for i in size..body.size { fewer[i % size] = together(fewer[i % size], body[i]) }
      return :block(runs.map(((start, count)) => (start, Size(count * copies))), fewer)
    }
  }

  :block(runs, body)
}

fn together(a: Line, b: Line) -> Line {
  if a is :item(these) and b is :item(those) { return :item((these + those).sorted()) }
  :block(runs, body) = a else panic("the lines differ")
  :block(more, other) = b else panic("the lines differ")
  :block((runs + more).sorted(), List.filled_by(body.size, i => together(body[i], other[i])))
}

data Reading { nodes: List<Node>, end: Size, unread: Str }

// Reads an exact outline such as `3(ab)c`, up to its end or a bracket that it didn't open.
fn read_nodes(text: Str, start: Size) -> Reading {
  var nodes = List<Node>(), end = start, unread = text
  while unread.get(0) is some(first) and first != ')' {
    if first.is_digit() {
      (count, some(inside)) = unread.cut('(') else panic("a count has no block")
      var rounds = List<List<Node>>()
      for _ in 0..(count.to_int() else panic("not a count")) {
        round = read_nodes(inside, end)
        rounds.push(round.nodes)
        end = round.end
        unread = round.unread
      }

      nodes.push(:block(rounds))
    } else {
      nodes.push(:item(end))
      end += 1
    }

    unread = unread[1..]
  }

  Reading { nodes, end, unread }
}

// Step 5.
fn best_of_each_part(loose: [Line], exact: [Line]) -> List<Line> {
  cuts = loose.map(start_of).filter(at => exact.any(line => start_of(line) == at))
  var lines = List<Line>()
  for i, from in cuts {
    to = cuts.get(i + 1) else Size.largest()
    these = loose.filter(line => from <= start_of(line) < to)
    those = exact.filter(line => from <= start_of(line) < to)
    lines.append(if height_of(these) < height_of(those) { these } else { those })
  }

  lines
}

fn start_of(line: Line) -> Size {
  match line {
    :item(positions) => positions[0]
    :block(runs, _) => runs[0].0
  }
}

fn height_of(lines: [Line]) -> Int {
  lines.sum(line => if line is :block(_, body) { 1 + height_of(body) } else { 1 })
}

// Writes lines as in `3(c1-3(w)t)`.
pub fn written(word: Str, lines: [Line]) -> Text {
  var text = ""
  for line in lines {
    match line {
      :item(positions) => text.push(word[positions[0]])
      :block(runs, body) => {
        counts = runs.map(((_, count)) => count).sorted()
        (low, high) = (counts[0], counts[counts.size - 1])
        text.add("{if low < high { "{low}-" } else { "" }}{high}({written(word, body)})")
      }
    }
  }

  text
}
