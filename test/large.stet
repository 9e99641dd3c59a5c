// Folds a million items of each shape that's hard for a search, with no limit on a block's size. A
// search that had become quadratic would take hours. work.sh counts the work at smaller sizes.

import random
import refold

pub type Shape =
  | constant
  | three_calls
  | distinct
  | coin_flips
  | fibonacci
  | mirrored
  | growing
  | nested
  | late_difference

pub fn items_of(shape: Shape, size: Size) -> List<Int> {
  var items = List<Int>(), rng = random.new(1)
  match shape {
    :constant => items = List.filled(size, 0)
    :three_calls => items = List.filled_by(size, at => at % 3)
    :distinct => items = List.filled_by(size, at => at)
    :coin_flips => items = List.filled_by(size, _ => rng.below(2))

    // Nearly as many streaks as items.
    :fibonacci => {
      var shorter: List<Int> = [0]
      items = [0, 1]
      while items.size < size { items.append(replace(edit shorter, copy items)) }
    }

    // A quarter of a million long streaks, which all cross the middle.
    :mirrored =>
      items = List.filled_by(size, at => if at <= size / 2 { at % 2 } else { 1 - at % 2 })

    // Long stretches that almost repeat.
    :growing => for length in 1..=(2 * size).isqrt() + 1 {
      items.grow_by(length, 0)
      items.push(1)
    }

    // Blocks inside blocks, as deep as they can go.
    :nested => while items.size < size { items.append(items + [items.size]) }

    // Two repetitions of a block that has every shorter period until its last item.
    :late_difference =>
      items = List.filled_by(size, at => if (at + 1) % (size / 2) == 0 { 1 } else { 0 })
  }

  items.truncate(size)
  items
}

// What work.sh measures.
pub fn fold_shape(shape: Shape, size: Size) -> Size {
  refold.fold(items_of(shape, size), item => item, max_block: size).size
}

// Checks what either kind of outline gives for some items, and prints how long they took to fold.
pub fn check_outline(
  name: Str,
  items: [Int],
  elapsed: Duration,
  expansion: [Size],
  on_first_line: [Size],
  render: fn(Str) -> Text,
) {
  if expansion.map(at => items[at]) != items { panic("{name} expands wrongly") }

  // The proofs leave out the stack, and the first line is where blocks nest deepest.
  if on_first_line.size != expansion.count(line => line == 0) {
    panic("{name} has the wrong positions")
  }

  text = render("| ")
  if render("│ ") != text.replace("| ", "│ ") { panic("{name} has the wrong margins") }

  lines = text.count("\n")
  Console.print("{name}: {items.size} items in {lines} lines, {elapsed.ms()} ms")
}

fn main() {
  for shape in Shape.all {
    items = items_of(shape, 1_000_000)
    began = Clock.monotonic()
    outline = refold.fold(items, item => item, max_block: items.size)
    elapsed = Clock.monotonic() - began
    check_outline(shape.name, items, elapsed, outline.expand(), outline.positions_of(0), margin => {
      outline.render(at => "{items[at]}", margin)
    })
  }
}
