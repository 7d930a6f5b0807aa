// Moves a remap's runs, and writes its defaults, on several cores. Each core writes one part of the
// new vector.

part of remap

const values_per_batch = 1 << 15
const share_counts = [16, 8, 4]

fn Remap.write_in_batches<T: Plain>(
  self,
  source: [T],
  edit target: [T],
  defaults: [T],
  batch_size: Size,
) {
  require source.size == @old_size, target.size == @new_size, defaults.size == @unknown_count
  require batch_size > 0
  claim @is_applied(source, target, defaults)

  target.parallel_chunks(batch_size, (start, edit batch) => {
    invariant @has_survivors_in(source, target, 0, 0, min(start, target.size))
    invariant @has_defaults_in(target, 0, min(start, target.size), defaults)

    @copy_survivors(source, edit batch, start)
    @fill_part(edit batch, start, defaults)
  })
}

// Here and below, `part` is the piece of the new vector that begins at `start`.
fn Remap.copy_survivors<T: Plain>(self, source: [T], edit part: [T], start: Size) {
  proved require source.size >= @old_size
  claim @has_survivors_in(source, part, start, start, start + part.size)
  claim never allocates

  span = Span { start, end: start + part.size }
  reaching = @runs_into(span)
  for whole in @runs[reaching.start..reaching.end] {
    run = whole.landing_in(span)
    part[run.to - start..][..run.size].copy_from(source[run.from..][..run.size])
  }
}

fn Remap.fill_part<T: Plain>(self, edit part: [T], start: Size, defaults: [T]) {
  proved require defaults.size == @unknown_count
  claim @has_defaults_in(part, start, start + part.size, defaults)
  claim every run in @runs {
    every at in 0..part.size {
      if run.to <= start + at < run.to + run.size { identical(part[at], (old part)[at]) }
    }
  }

  claim never allocates

  first = @fills.partition_point(fill => fill.at < start)
  for fill in @fills[first..] {
    if fill.at - start >= part.size { break }
    part[fill.at - start] = defaults[fill.unknown]
  }
}

// Which of the runs put at least one value in a span.
fn Remap.runs_into(self, span: Span) -> Span {
  claim result.end <= @runs.size
  claim every i, run in @runs {
    (result.start <= i < result.end) == (max(run.to, span.start) < min(run.to + run.size, span.end))
  }

  if span.size() == 0 { return Span { start: 0, end: 0 } }

  start = @runs.partition_point(run => run.to + run.size <= span.start)
  Span { start, end: start + @runs[start..].partition_point(run => run.to < span.end) }
}

// One core's share of a vector that's remapped in place. The survivors that land in its `middle`
// come from the share itself. Those in its `head` and `tail` come from others, and are set aside
// first.
type Share { head: Span, middle: Span, tail: Span, end: Size }

fn Remap.shares(self, count: Size) -> List<Share> {
  claim @is_shared_by(result)

  size = max(@old_size, @new_size)
  batches = Batches.new(size, max(size.ceil_div(count), 1))
  List.filled_by(batches.count(), batch => @share_of(batches.span(batch)))
}

fn Remap.share_of(self, span: Span) -> Share {
  claim result.head.start == span.start and result.end == span.end and @is_share(result)

  Span { start, end } = span
  new_end = @new_size.clamp(start, end)
  middle = Span {
    start: @next_landing(start).clamp(start, new_end),
    end: @next_landing(end).clamp(start, new_end),
  }

  Share {
    head: Span { start, end: middle.start },
    middle,
    tail: Span { start: middle.end, end: new_end },
    end,
  }
}

// Where the first survivor at or after an old position lands, or the new end if there's none.
fn Remap.next_landing(self, from: Int) -> Int {
  claim every run in @runs {
    (result - run.to).clamp(0, run.size) == (from - run.from).clamp(0, run.size)
  }

  run = @runs.get(@runs.partition_point(run => run.from + run.size <= from)) else return @new_size
  run.to + max(from - run.from, 0)
}

// The further that values move, the more of them are set aside. This picks as many shares as it can
// while that's at most one share's worth, or none if there would be too few.
fn Remap.affordable_shares(self) -> List<Share>? {
  claim if result is some(shares) { @is_shared_by(shares) }

  for count in share_counts {
    shares = @shares(count)
    if shares.sum(share => share.head.size() + share.tail.size()) <= @new_size / count {
      return shares
    }
  }

  none
}

fn Remap.move_in_shares<T: Plain>(self, edit values: List<T>, defaults: [T], shares: [Share]) {
  require values.size == @old_size, defaults.size == @unknown_count
  proved require @is_shared_by(shares)
  claim values.size == @new_size and @is_applied(old values, values, defaults)

  if @new_size > @old_size { values.grow_to(@new_size, defaults[0]) }
  before: ProofOnly<List<T>> = proof_only(values)

  aside =
    parallel.map(shares, share => (@set_aside(values, share.head), @set_aside(values, share.tail)))
  bounds = [0] + shares.map(share => Int(share.end))
  prove every at, share in shares {
    bounds[at] == share.head.start and bounds[at + 1] == share.end
  }

  prove every at, share in shares {
    @is_set_aside(before, aside[at].0, share.head)
      and @is_set_aside(before, aside[at].1, share.tail)
  }

  parallel.parts(edit values, bounds, (at, edit part) => {
    invariant values.size == before.size
    invariant every i in bounds[at]..values.size { identical(values[i], before[i]) }
    invariant @has_survivors_in(before, values, 0, 0, bounds[at])
    invariant @has_defaults_in(values, 0, bounds[at], defaults)

    @move_share(edit part, shares[at], aside[at].0, aside[at].1, before)
    @fill_part(edit part, bounds[at], defaults)
  })

  values.truncate(@new_size)
}

fn Remap.move_share<T: Plain>(
  self,
  edit part: [T],
  share: Share,
  head: [T],
  tail: [T],
  before: ProofOnly<List<T>>,
) {
  proved require @is_share(share) and part.size == share.end - share.head.start
  proved require is_piece(part, before, share.head.start)
  proved require @is_set_aside(before, head, share.head) and @is_set_aside(before, tail, share.tail)
  claim @has_survivors_in(before, part, share.head.start, share.head.start, share.end)

  @move_within(edit part, share.head.start, share.middle, before)
  part[..head.size].copy_from(head)
  part[share.tail.start - share.head.start..][..tail.size].copy_from(tail)
}

// What a span of the new vector will hold, apart from its defaults.
fn Remap.set_aside<T: Plain>(self, values: [T], span: Span) -> List<T> {
  proved require values.size >= @old_size
  claim @is_set_aside(values, result, span)

  var part = List.filled(span.size(), values[0])
  @copy_survivors(values, edit part, span.start)
  part
}

// Values keep their order, so a run that moves up can only land on the runs just after it that move
// up too. Each streak of those is moved from its far end, and every other run as it comes.
fn Remap.move_within<T: Plain>(
  self,
  edit part: [T],
  start: Size,
  span: Span,
  before: ProofOnly<List<T>>,
) {
  proved require is_piece(part, before, start) and @comes_from(span, start, start + part.size)
  proved require start <= span.start and span.end <= start + part.size
  claim @has_survivors_in(before, part, start, span.start, span.end)

  reaching = @runs_into(span)
  var first = reaching.start
  while first < reaching.end {
    decreases reaching.end - first

    // The earlier runs have arrived, and nothing has landed on the later ones.
    invariant every i in 0..first {
      has_landed(@runs[i], before, part, start, span.start, span.end)
    }

    invariant every i in first..reaching.end { is_waiting(@runs[i], before, part, start) }

    var end = first + 1
    if @runs[first].to != @runs[first].from {
      while end < reaching.end and @runs[end - 1].moves_up() and @runs[end].moves_up() {
        invariant end == first + 1 or every i in first..end { @runs[i].moves_up() }

        end += 1
      }

      // A streak lands short of every run that's still to be moved.
      prove every i in first..end {
        every j in end..reaching.end { @runs[i].to + @runs[i].size <= @runs[j].from }
      }

      for at in reverse first..end {
        invariant every i in 0..end {
          if i < first or i >= at {
            has_landed(@runs[i], before, part, start, span.start, span.end)
          }
        }

        invariant every i in first..reaching.end {
          if i < at or i >= end { is_waiting(@runs[i], before, part, start) }
        }

        run = @runs[at].landing_in(span)
        part.copy_items(run.from - start, run.to - start, run.size)
      }
    }

    first = end
  }
}
