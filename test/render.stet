// Checks that the time to render grows in proportion to the text. javascript.sh runs it again, as
// JavaScript.

import refold

const red = "\u{1b}[31m"

type Folding = exact | loose

data Rendering { bytes: Size, elapsed: Duration }

// Numbered requests, each followed by four waits.
fn requests(size: Size) -> List<Text> {
  List.filled_by(size, at => if at % 5 == 0 {
    "request {at / 5} started"
  } else {
    "waiting for the database"
  })
}

// Each shape makes `render` do one part of its work over and over.
type Shape = unfolded | blocks | nested | escaped | counts | blanks | colored | tall | wide

fn log_of(shape: Shape, margin: Str, rounds: Size) -> List<Text> {
  var log = List<Text>()
  for n in 0..rounds {
    retries = List.filled(3, "retry {n}")
    log.append(match shape {
      :unfolded => ["étape {n}"]
      :blocks => retries
      :nested => (retries + ["{margin}é"]).repeat(2)
      :escaped => retries + ["{margin}{n}", "| {n}"]
      :counts => ["{n} times:", "{margin}{n}"]
      :blanks => retries + ["", " \t", "{margin}{n}"]
      :colored => retries + ["{red}{margin}{n}{red}"]
      :tall => ["{n} times:\n{margin}é\n"]
      :wide => ["{red}é{n}"]
    })
  }

  // Those two are a single label, of many lines or of one.
  if shape is :tall | :wide { ["2 times:", log.join("")] } else { log }
}

fn timed(times: Size, render: fn() -> Text) -> Rendering {
  began = Clock.monotonic()
  var bytes: Size = 0
  for _ in 0..times { bytes += render().size }
  Rendering { bytes, elapsed: Clock.monotonic() - began }
}

fn rendering(log: [Text], folding: Folding, margin: Str, times: Size = 1) -> Rendering {
  match folding {
    :exact => {
      outline = refold.fold(log, line => line, 20)
      timed(times, () => outline.render(at => log[at], margin))
    }
    :loose => {
      outline = refold.fold_loosely(log, line => line, 20)
      timed(times, () => outline.render(at => log[at], margin))
    }
  }
}

// One log should take about as long as a hundred that are a hundredth of its size, on any machine.
// Quadratic time would make that a hundred times as long, so there's room for a busy one.
fn expect_linear(name: Str, whole: Rendering, pieces: Rendering) {
  Console.print("{name}: {whole.elapsed.ms()} ms whole, and {pieces.elapsed.ms()} ms in pieces")
  if whole.elapsed > pieces.elapsed * 5 + 1s { panic("{name} is rendered too slowly") }
}

fn main() {
  for folding in Folding.all {
    for (margin, bytes) in [("| ", 2_308_890), ("    ", 2_388_890)] {
      whole = rendering(requests(200_000), folding, margin)
      if whole.bytes != bytes { panic("the requests are rendered as {whole.bytes} bytes") }
      expect_linear(folding.name, whole, rendering(requests(2_000), folding, margin, times: 100))
    }

    for shape in Shape.all {
      for margin in ["| ", "    ", "{red}│ ", "3", "\\".repeat(100)] {
        expect_linear(
          "{folding.name}, {shape.name}",
          rendering(log_of(shape, margin, 30_000), folding, margin),
          rendering(log_of(shape, margin, 300), folding, margin, times: 100),
        )
      }
    }
  }
}
