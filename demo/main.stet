// Folds a crash trace in which the same three calls repeat nine hundred times.

import refold

data Event { ms: Int, message: Text }

fn crash_trace() -> List<Event> {
  var messages: List<Text> = ["main", "load_config"]
  for round in 0..900 {
    messages.extend(["resolve", "expand", "lookup"])
    if round == 599 { messages.push("ERROR include cycle in base.conf") }
  }

  for _ in 0..40 {
    messages.extend(["flush_log", "retry", "retry", "retry", "retry"])
  }

  messages.push("ERROR stack overflow")
  List.filled_by(messages.size, at => Event { ms: 3 * at, message: messages[at] })
}

fn main() {
  events = crash_trace()
  outline = refold.fold(
    events,
    key: event => event.message,
    max_block: 20,
    min_count: 3,
    is_important: event => event.message.starts_with("ERROR"),
  )

  Console.print("{events.size} events:")
  Console.print(outline.render(at => "{events[at].message} (at {events[at].ms} ms)"))

  // The fourth event is the first `expand`. Its line stands for all those in its block.
  calls = outline.positions_of(3)
  last = events[calls[calls.size - 1]]
  Console.print("The first `expand` line stands for {calls.size} calls, up to {last.ms} ms.")
}
