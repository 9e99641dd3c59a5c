// Checks that the time to render grows in proportion to the text. javascript.sh runs it.

import refold

type Folding = exact | loose

data Rendering { bytes: Size, elapsed: Duration }

// Numbered requests, each followed by four waits.
fn requests(size: Size) -> List<Text> {
  List.filled_by(size, at => if at % 5 == 0 {
    "request {at / 5} started"
  } else {
    "waiting for the database"
  })
}

fn timed(times: Size, render: fn() -> Text) -> Rendering {
  began = Clock.monotonic()
  var bytes: Size = 0
  for _ in 0..times { bytes += render().size }
  Rendering { bytes, elapsed: Clock.monotonic() - began }
}

fn rendering(log: [Text], folding: Folding, margin: Str, times: Size = 1) -> Rendering {
  match folding {
    :exact => {
      outline = refold.fold(log, line => line, 20)
      timed(times, () => outline.render(at => log[at], margin))
    }
    :loose => {
      outline = refold.fold_loosely(log, line => line, 20)
      timed(times, () => outline.render(at => log[at], margin))
    }
  }
}

// One log should take about as long as a hundred that are a hundredth of its size, on any machine.
// Quadratic time would make that a hundred times as long, so there's room for a busy one.
fn expect_linear(name: Str, whole: Rendering, pieces: Rendering) {
  Console.print("{name}: {whole.elapsed.ms()} ms whole, and {pieces.elapsed.ms()} ms in pieces")
  if whole.elapsed > pieces.elapsed * 5 + 2s { panic("{name} is rendered too slowly") }
}

fn main() {
  for folding in Folding.all {
    for (margin, bytes) in [("| ", 2_308_890), ("    ", 2_388_890)] {
      whole = rendering(requests(200_000), folding, margin)
      if whole.bytes != bytes { panic("the requests are rendered as {whole.bytes} bytes") }
      expect_linear(folding.name, whole, rendering(requests(2_000), folding, margin, times: 100))
    }
  }
}
