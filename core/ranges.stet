// The positions from `start` up to, but not including, `end`.
pub data Span { start: Size, end: Size } where start <= end

pub fn Span.size(self) -> Size { @end - @start }

pub fn Span.has(self, at: Int) -> Bool { @start <= at < @end }

// Each of these indexes has a span, in rising order. This finds the one whose span has a position.
// Where reads miss the cache it's up to twice as fast as `partition_point`, whose reads each wait
// for the last.
internal fn Span.find_holder(self, position: Int, span_of: fn(Int) -> Span) -> Int? {
  var low = @start, high = @end
  while low < high {
    decreases high - low
    invariant @start <= low and high <= @end
    invariant low == @start or span_of(low - 1).end <= position
    invariant high == @end or position < span_of(high).start

    middle = (low + high) / 2
    span = span_of(middle)
    if position < span.start {
      high = middle
    } else if position >= span.end {
      low = middle + 1
    } else {
      return middle
    }
  }

  none
}

// One partition's share of a vector. Its boundary cells are those that touch an outside cell, and
// its copies are of those outside cells.
pub data Section { interior: Span, boundary: Span, copies: Span }
  where interior.end == boundary.start and boundary.end == copies.start

pub fn Section.owned(self) -> Span { Span { start: @interior.start, end: @boundary.end } }

pub fn Section.whole(self) -> Span { Span { start: @interior.start, end: @copies.end } }

// Where a section's three spans start, and then where the last one ends.
internal fn Section.bounds(self) -> [Size; 4] {
  [@interior.start, @boundary.start, @copies.start, @copies.end]
}

internal fn Section.between(bounds: [Size; 4]) -> Section {
  Section {
    interior: Span { start: bounds[0], end: bounds[1] },
    boundary: Span { start: bounds[1], end: bounds[2] },
    copies: Span { start: bounds[2], end: bounds[3] },
  }
}

internal spec fn Section.owns(self, at: Int) -> Bool { @interior.start <= at < @boundary.end }

internal spec fn Section.has(self, at: Int) -> Bool { @interior.start <= at < @copies.end }

// Whether these sections fill the positions below `size`, in order and with no gaps.
internal spec fn are_end_to_end(sections: [Section], size: Int) -> Bool {
  size == end_of_first(sections, sections.size) and every j, section in sections {
    section.interior.start == end_of_first(sections, j)
      and section.copies.end <= size
      and every i in 0..j { sections[i].copies.end <= section.interior.start }
  }
}

spec fn end_of_first(sections: [Section], count: Int) -> Int {
  require 0 <= count <= sections.size

  if count == 0 { 0 } else { sections[count - 1].copies.end }
}

internal proof fn is_in_a_section(sections: [Section], size: Int, at: Int) {
  require are_end_to_end(sections, size) and 0 <= at < size
  claim any section in sections { section.has(at) }

  prove sections.find_where(section => at < section.copies.end) is some(found)
    and sections[found].has(at)
}

// A range of `size` values that starts at `from`, and the matching range that starts at `to`.
pub data Run { from: Size, to: Size, size: Size }

internal fn Run.source(self) -> Span { Span { start: @from, end: @from + @size } }

internal fn Run.target(self) -> Span { Span { start: @to, end: @to + @size } }

internal fn Run.moves_up(self) -> Bool { @to > @from }

// The piece of a run that lands in a span, which it has to reach.
internal fn Run.landing_in(self, span: Span) -> Run {
  to = max(@to, span.start)
  Run { from: @from + (to - @to), to, size: min(@to + @size, span.end) - to }
}

// Keeps runs as long as they can be, by joining this one to the last if it carries on from there.
internal fn add_run(edit runs: List<Run>, run: Run) {
  claim every from: Size {
    every to: Size {
      joins(runs, from, to) == (joins(old runs, from, to) or run.joins(from, to))
    }
  }

  claim every to: Size {
    is_landed_on(runs, to) == (is_landed_on(old runs, to) or run.lands_on(to))
  }

  claim if are_longest(old runs) { are_longest(runs) }

  if run.size == 0 { return }

  if edit runs.last() is some(last)
      and last.from + last.size == run.from
      and last.to + last.size == run.to {
    last.size += run.size
  } else {
    runs.push(run)
  }
}

pub spec fn Run.lands_on(self, to: Int) -> Bool { @to <= to < @to + @size }

// Whether a run takes the value at one position to another.
pub spec fn Run.joins(self, from: Int, to: Int) -> Bool {
  @lands_on(to) and to - @to == from - @from
}

internal spec fn is_landed_on(runs: [Run], to: Int) -> Bool {
  any run in runs { run.lands_on(to) }
}

internal spec fn joins(runs: [Run], from: Int, to: Int) -> Bool {
  any run in runs { run.joins(from, to) }
}

internal spec fn fill_in_order(runs: [Run], start: Int, end: Int) -> Bool {
  (runs.first()?.to else end) == start and every at, run in runs {
    run.size > 0 and run.to + run.size == if at + 1 < runs.size { runs[at + 1].to } else { end }
  }
}

// No run carries on from the one before it, so no two could be made into one.
internal spec fn are_longest(runs: [Run]) -> Bool {
  every at in 1..runs.size {
    (earlier, run) = (runs[at - 1], runs[at])
    earlier.from + earlier.size != run.from or earlier.to + earlier.size != run.to
  }
}

// All that one partition sends to one neighbor. Each run goes from the sender's boundary to the
// receiver's copies. In order, they fill `into`, so a message can be received straight into it.
pub data Exchange { sender: Int, receiver: Int, runs: List<Run>, into: Span }
