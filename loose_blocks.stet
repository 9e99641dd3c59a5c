// Steps 3 and 4 of loose folding: turns the loops that rounds.stet finds into entries.

import ./loose_outline { LooseBlock, LooseEntry, PlannedRun, block_from, plan_of }
import ./loose_rules { copies_in }
import ./rules { Limit }

// `places` is what `match_rounds` returns.
pub fn entries_of_loops(
  ids: [Size],
  take places: List<Size>,
  min_count: Limit,
) -> List<LooseEntry> {
  var entries = List<LooseEntry>()
  if not ids.is_empty() {
    loops = Loops { ids, places, min_count }
    loops.add_entries(edit entries, [Span { start: 0, end: ids.size }])
  }

  entries
}

data Span { start: Size, end: Size }

type Loops { ids: [Size], places: List<Size>, min_count: Limit }

// The length of the loop that goes round again at a position, or 0 if none does.
fn Loops.rewind_at(self, at: Size) -> Size { @places[at - 1] + 1 - @places[at] }

// Adds the entries that stand for all of some rounds, which show the same items. A loop that never
// goes round again in these rounds leaves no trace in them, so it's written out.
fn Loops.add_entries(self, edit entries: List<LooseEntry>, rounds: [Span]) {
  lengths = @outermost_lengths(rounds)
  var unread = copy rounds, place = 0
  while place < lengths.size {
    length = lengths[place]
    if length == 0 {
      entries.push(:item(unread[0].start))
      for edit span in unread { span.start += 1 }
      place += 1
    } else {
      var runs = List<List<Span>>()
      for edit span in unread { runs.push(@read_run(edit span, length)) }

      // allow(may-not-terminate): each loop is shorter than the rounds that it's in
      @add_loop(edit entries, runs, length)
      place += length
    }
  }
}

// Returns, for each item that some rounds show, the length of the longest loop that goes back to it
// within one of them, or 0.
fn Loops.outermost_lengths(self, rounds: [Span]) -> List<Size> {
  first = @places[rounds[0].start]
  var lengths = List.filled(@places[rounds[0].end - 1] + 1 - first, Size(0))
  for round in rounds {
    for at in round.start + 1..round.end {
      edit length = lengths[@places[at] - first]
      length = max(length, @rewind_at(at))
    }
  }

  lengths
}

// Removes a run of a loop from the start of a span, and returns its rounds.
fn Loops.read_run(self, edit span: Span, length: Size) -> List<Span> {
  beyond = @places[span.start] + length
  var rounds = List<Span>(), start = span.start, at = span.start + 1
  while at < span.end and @places[at] < beyond {
    if @rewind_at(at) == length {
      rounds.push(Span { start, end: at })
      start = at
    }

    at += 1
  }

  rounds.push(Span { start, end: at })
  span.start = at
  rounds
}

// Step 3. Adds a loop as a block, or writes it out again if that isn't worth having. Each run is
// given as its rounds. It's judged before the loops in it are, so this goes from the outside in.
fn Loops.add_loop(self, edit entries: List<LooseEntry>, runs: [List<Span>], length: Size) {
  count = runs[0].size
  is_too_few = count < @min_count or (length == 1 and count == 2)
  if is_too_few and runs.all(run => run.size == count) {
    for index in 0..count { @add_entries(edit entries, runs.map(run => run[index])) }
    return
  }

  var body = List<LooseEntry>()
  @add_entries(edit body, runs.flatten())
  entries.push(:block(block_of_fewest_lines(runs, body, @ids)))
}

// Step 4. Writing out a loop's inner blocks can leave a body that repeats. Its block then shows one
// copy, and has more rounds. The body's own blocks are done by now, so this goes from the inside
// out.
fn block_of_fewest_lines(
  runs: [List<Span>],
  take body: List<LooseEntry>,
  ids: [Size],
) -> LooseBlock {
  copies = copies_in(body, ids)
  if copies > 1 { body = merged(body.chunks(body.size / copies).list()) }
  planned = runs.map(run => PlannedRun { start: run[0].start, count: run.size * copies })
  block_from(planned, body)
}

// Returns entries that stand for all that some copies of the same lines do.
fn merged(copies: [[LooseEntry]]) -> List<LooseEntry> {
  var entries = List<LooseEntry>()
  for i, entry in copies[0] {
    match entry {
      :item(at) => entries.push(:item(at))
      :block(_) => {
        var planned = List<PlannedRun>(), bodies = List<[LooseEntry]>()
        for lines in copies {
          :block(block) = lines[i] else panic("the copies differ")
          planned.append(block.runs.map(plan_of))
          bodies.push(block.body)
        }

        planned.sort_by_int(run => run.start)

        // allow(may-not-terminate): it goes only as deep as the first copy
        entries.push(:block(block_from(planned, merged(bodies))))
      }
    }
  }

  entries
}
