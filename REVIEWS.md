# Reviews

## 2027-01-07, at 73e8266
One bug, in the cost of opening rounds. No wrong outline was found.

### What was tried
All of it went through a separate program that added the package with `stet add`.
- Both kinds of folding, against a plain folder written from the tickets' words: 40,000 generated lists with nested loops, ties, important items and limits from 0 to the largest Int, and 600 more that need step 4. All agreed.
- On those and 240,000 more lists of up to 2,000 items: expanding, listing every line's positions, and opening every repetition and round. All were right.
- 30 shapes of about a million items, such as call traces, retries, heartbeats and Fibonacci words, with three pairs of limits. Folding took at most about 5 s.
- Margins of spaces, box lines and a digit, with labels that are empty, indented, of several lines, have a carriage return, or are themselves a rendered outline. Also a caller's mistakes, and README.md's examples.

### Bug 1: opening every round of a deep loose outline runs out of memory
**Input.** A job that starts again and gets one step further each time: `0`, `0 1`, `0 1 2` and so on, for `k` attempts. That is nearly the `deep` shape of test/large_loose.stet. Fold it with `fold_loosely(items, item => item, items.size)`, and then open it all, as a viewer's "expand all" or an exporter would:

```stet
fn count_items(entries: [refold.LooseEntry]) -> Int {
  var count = 0
  for entry in entries {
    if entry is :block(block) {
      for index in 0..block.round_count() { count += count_items(block.round(index)) }
    } else {
      count += 1
    }
  }

  count
}
```

**The right answer** is the number of items, in seconds and in memory like that of the outline. SPEC.md keeps every item reachable, and README.md says that opening one round after another reaches them all. It also offers `items.size` as the limit, gives about 300 MB for folding this shape, and warns of no cost in `round`.

**What it did,** built with `stet build`:

| `k` | Items | Folding alone | Opening every round |
|-|-|-|-|
| 447 | 100,128 | 0.2 s, 19 MB | 2.7 s, 1.3 GB |
| 700 | 245,350 | 0.6 s, 44 MB | 13 s, 4.9 GB |
| 1,413 | 998,991 | 5 s, 186 MB | No answer. It was stopped at over 7 GB, and an earlier run with no cap was killed on a 24 GB machine. |

At that last size, opening just the rounds that lead to item 0 took 14 s. A million items from a job that starts again after a random 1 to 1,000 steps folded in 2 to 3 s, and took 41 to 54 s to open. The other 28 shapes opened in about 0.2 s or less.

### For the owner to decide
None of these is counted as a bug, since each follows a ticket's steps or a rule in NOTES.md.
1. **Loose folding can leave a runaway repeat nearly unfolded.** With a `max_block` of 9, take `a b a b c b c a c` 900 times, and then 3,000 rounds of `connect`, three to eight `wait`s and `timeout`. Alone, the two parts fold loosely to 9 lines and 5. Together they give 6,755, since step 5 only compares whole outlines, and the exact one has 10,009. With a `max_block` of 20 they give 21. Should step 5 apply to each part?
2. **A chosen margin changes some labels,** though the ticket says that they're written as today. With four spaces, `    at main` just after a block comes out as `\    at main`. That's the open question in NOTES.md, and a stack trace meets it at once.
3. **With a margin of spaces, an important line can still look folded.** After `3 times:` and `    retry`, an empty line and then `    ERROR disk full` are written with no escape, and so is that error behind a tab. The labels `start`, `    3 times:` and `        ERROR disk full` look like a fold where there's none. The default margin has none of these problems.
4. **Loose text can be longer than exact text if labels have several lines.** `a a b a a a b c b c`, with a label of three lines for `c`, renders in 11 lines loosely and 10 exactly. Rule 7 counts an item as one line.
5. **An escaped line can't always be told from a label.** With four spaces, `    b` and `\    b` are both written as `\    b` after a block.
6. **A carriage return in a label isn't escaped, and gets no margin after it.** So on a terminal, a progress line such as `10%\r20%` in a block overwrites its own margin, and looks unfolded.

## 2027-01-07, at 6276d35
One new bug, in the speed of `render` when it's built as JavaScript. No wrong outline or text was found. The code hasn't changed since the review above, so its bug and its questions still stand.

### What was tried
This review looked at other targets, other keys and more shapes, through callers that added the package with `stet add`.
- Callers released as JavaScript, Wasm and Python. The first two ran on Node 22, and no browser was tried. The package's tests pass with `--js`, and those that can run with `--wasm` pass there.
- JavaScript against Wasm, on 30,000 generated lists whose labels and margins have box lines, emoji, NULs, byte order marks and line breaks. Rendering, expanding, listing positions and opening every round all agreed.
- 4,000 generated traces of up to 100,000 items, with mixed limits: interleaved timers, state machines, random programs, sliding windows, and one log several times over with edits. Natively, none panicked or took over 0.1 s to fold.
- A million items with each of 11 kinds of key, such as page addresses, long texts that differ only in the middle, records, variants and nested lists. Also keys that count their calls or fail.
- The gap that README.md names for the stack. A million items nested about 1,400 deep folded in JavaScript, in Wasm, in four tasks at once, and in a Python thread with a stack of 256 KB.

### Bug 2: in JavaScript, `render` has taken quadratic time since the margin ticket
**Input.** An ordinary log with many small folds, rendered with no margin given. Build this with `stet build --js DIR`, and run DIR/main.js with node. It has 100,000 items.

```stet
import local/refold

fn main() {
  var log = List<Text>()
  for i in 0..20_000 {
    log.push("request {i} started")
    for _ in 0..4 { log.push("waiting for the database") }
  }

  outline = refold.fold(log, line => line, 20)
  began = Clock.monotonic()
  text = outline.render(at => log[at])
  Console.print("{text.size} bytes in {(Clock.monotonic() - began).ms()} ms")
}
```

**The right answer** is the same text in the time that it used to take. TICKET.md says "Existing callers compile unchanged, with the same speed." README.md speaks of running in a browser, and warns only of its stack.

**What it did.** That program spent 3.7 s in `render`. These times are for folding and rendering the same log, in a caller made by `stet release --lib js`:

| Items | Text | Before the ticket (57a4807) | Now |
|-|-|-|-|
| 30,000 | 0.3 MB | 0.06 s | 0.3 s |
| 100,000 | 1.1 MB | 0.1 s | 3.6 s |
| 300,000 | 3.5 MB | 0.3 s | 39 s |
| 1,000,000 | 11.7 MB | 1.5 s | 457 s |

The text is the same before and after. A loose outline is as slow when it has as many blocks: 100,000 items of a like log went from 0.2 s to 2.8 s. A million items of `c`, three to eight `w`s and `t`, folded exactly, went from 1.2 s to 30 s.

A log with nothing to fold is as fast as before. Native and Wasm builds aren't slow: at a million items, `render` took 9 ms natively, and the whole call took 1.5 s in Wasm.

### For the owner to decide
7. **With the default margin, a colored important line can look folded.** After `retry` three times, the important label `\u{1b}[31m| ERROR disk full\u{1b}[0m` gets no backslash, since its color code comes before its bar. A terminal then shows `| ERROR disk full` under `| retry`, as if it had happened three times. NOTES.md leaves control characters alone on purpose, but rule 3 says that no item is rendered as part of a fold that it isn't in. Should the escape look past color codes?
8. **"That fits a native stack" doesn't hold for a very small one.** From a Python thread with a stack of 128 KB, Bug 1's input with a `k` of 300 (45,150 items) raised `TooDeepStop` in `fold_loosely`. The process carried on. Should README.md say how much stack it needs?
