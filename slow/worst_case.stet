// Folds a million items of the shape on which loose folding is quadratic. To time it, use
// `stet build`.

import ../test/large_loose { check, slow_items_of }

fn main() { check("two_halves", slow_items_of(:two_halves, 1_000_000)) }
