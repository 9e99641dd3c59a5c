// Loose folding: turns the loops that rounds.stet finds into an outline.

import ./loose_outline {
  LooseEntry, LooseOutline, PlannedRun, block_from, check_tiling, outline_from, plan_of,
  spec_loose_lines,
}
import ./loose_parts { is_nowhere_longer, shorter_parts }
import ./loose_rules { copies_in, is_sound, keeps_ids, obeys_rules }
import ./outline { outline_of, spec_exact_lines }
import ./rounds { match_rounds }
import ./rules { Limit, Limits }

// Returns the loose outline of some ids, with the exact one's lines wherever it's no shorter.
pub fn loose_outline_of(ids: [Size], limits: Limits) -> LooseOutline {
  claim result.size == ids.size and keeps_ids(result, ids)
  claim obeys_rules(result.entries, ids, limits.min_count)
  claim spec_loose_lines(result.entries) <= spec_exact_lines(outline_of(ids, limits).entries)
  claim is_nowhere_longer(result.entries, outline_of(ids, limits).entries)

  var entries = List<LooseEntry>()
  if not ids.is_empty() {
    places = match_rounds(ids, limits.max_block)
    loops = Loops { ids, places, min_count: limits.min_count }
    loops.add_entries(edit entries, [Span { start: 0, end: ids.size }])
  }

  check_tiling(entries, ids.size)
  folded = outline_from(shorter_parts(entries, outline_of(ids, limits).entries), ids.size)
  if not is_sound(folded, ids, limits.min_count) { panic("loose folding broke one of its rules") }
  folded
}

data Span { start: Size, end: Size }

// `places` is what `match_rounds` returns.
type Loops { ids: [Size], places: List<Size>, min_count: Limit }

// The length of the loop that goes round again at a position, or 0 if none does.
fn Loops.rewind_at(self, at: Size) -> Size { @places[at - 1] + 1 - @places[at] }

// Adds the entries that stand for all of some rounds, which show the same items. A loop that never
// goes round again in these rounds leaves no trace in them, so it's written out.
fn Loops.add_entries(self, edit entries: List<LooseEntry>, rounds: [Span]) {
  lengths = @outermost_lengths(rounds)
  var unread = copy rounds, place = 0
  while place < lengths.size {
    length = lengths[place]
    if length == 0 {
      entries.push(:item(unread[0].start))
      for edit span in unread { span.start += 1 }
      place += 1
    } else {
      var runs = List<List<Span>>()
      for edit span in unread { runs.push(@read_run(edit span, length)) }

      // allow(may-not-terminate): each loop is shorter than the rounds that it's in
      @add_loop(edit entries, runs, length)
      place += length
    }
  }
}

// Returns, for each item that some rounds show, the length of the longest loop that goes back to it
// within one of them, or 0.
fn Loops.outermost_lengths(self, rounds: [Span]) -> List<Size> {
  first = @places[rounds[0].start]
  var lengths = List.filled(@places[rounds[0].end - 1] + 1 - first, Size(0))
  for round in rounds {
    for at in round.start + 1..round.end {
      edit length = lengths[@places[at] - first]
      length = max(length, @rewind_at(at))
    }
  }

  lengths
}

// Removes a run of a loop from the start of a span, and returns its rounds.
fn Loops.read_run(self, edit span: Span, length: Size) -> List<Span> {
  beyond = @places[span.start] + length
  var rounds = List<Span>(), start = span.start, at = span.start + 1
  while at < span.end and @places[at] < beyond {
    if @rewind_at(at) == length {
      rounds.push(Span { start, end: at })
      start = at
    }

    at += 1
  }

  rounds.push(Span { start, end: at })
  span.start = at
  rounds
}

// Adds a loop as a block, or writes it out again if that isn't worth having. Each run is given as
// its rounds.
fn Loops.add_loop(self, edit entries: List<LooseEntry>, runs: [List<Span>], length: Size) {
  count = runs[0].size
  is_too_few = count < @min_count or (length == 1 and count == 2)
  if is_too_few and runs.all(run => run.size == count) {
    for index in 0..count { @add_entries(edit entries, runs.map(run => run[index])) }
    return
  }

  var body = List<LooseEntry>()
  @add_entries(edit body, runs.flatten())

  // Writing out its inner blocks can leave a body that repeats.
  copies = copies_in(body, @ids)
  if copies > 1 { body = merged(body.chunks(body.size / copies).list()) }
  planned = runs.map(run => PlannedRun { start: run[0].start, count: run.size * copies })
  entries.push(:block(block_from(planned, body)))
}

// Returns entries that stand for all that some copies of the same lines do.
fn merged(copies: [[LooseEntry]]) -> List<LooseEntry> {
  var entries = List<LooseEntry>()
  for i, entry in copies[0] {
    match entry {
      :item(at) => entries.push(:item(at))
      :block(_) => {
        var planned = List<PlannedRun>(), bodies = List<[LooseEntry]>()
        for lines in copies {
          :block(block) = lines[i] else panic("the copies differ")
          planned.append(block.runs.map(plan_of))
          bodies.push(block.body)
        }

        planned.sort_by_int(run => run.start)

        // allow(may-not-terminate): it goes only as deep as the first copy
        entries.push(:block(block_from(planned, merged(bodies))))
      }
    }
  }

  entries
}
