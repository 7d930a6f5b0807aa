// Terms for what one core does. `part` is the piece of the vector that begins at `start`.

part of remap

// Whether `part` has those of a run's values whose new positions are from `low` up to `high`.
spec fn has_landed<T: Exact>(
  run: Run,
  before: [T],
  part: [T],
  start: Int,
  low: Int,
  high: Int,
) -> Bool {
  every at in 0..part.size {
    if max(run.to, low) <= start + at < min(run.to + run.size, high) {
      start + at - run.to + run.from < before.size
        and identical(part[at], before[start + at - run.to + run.from])
    }
  }
}

spec fn Remap.has_survivors_in<T: Exact>(
  self,
  before: [T],
  part: [T],
  start: Int,
  low: Int,
  high: Int,
) -> Bool {
  every run in @runs { has_landed(run, before, part, start, low, high) }
}

spec fn Remap.has_defaults_in<T: Exact>(
  self,
  part: [T],
  start: Int,
  end: Int,
  defaults: [T],
) -> Bool {
  every fill in @fills {
    if start <= fill.at < end {
      fill.at - start < part.size
        and fill.unknown < defaults.size
        and identical(part[fill.at - start], defaults[fill.unknown])
    }
  }
}

spec fn Remap.is_set_aside<T: Exact>(self, before: [T], part: [T], span: Span) -> Bool {
  part.size == span.size() and @has_survivors_in(before, part, span.start, span.start, span.end)
}

spec fn is_piece<T: Exact>(part: [T], whole: [T], start: Int) -> Bool {
  0 <= start
    and start + part.size <= whole.size
    and every at, value in part { identical(value, whole[start + at]) }
}

// Whether those of a run's values that began in `part` are all still there.
spec fn is_waiting<T: Exact>(run: Run, before: [T], part: [T], start: Int) -> Bool {
  every at, value in part {
    if run.from <= start + at < run.from + run.size {
      start + at < before.size and identical(value, before[start + at])
    }
  }
}

// Whether all the survivors that land in a span had positions from `low` up to `high`.
spec fn Remap.comes_from(self, span: Span, low: Int, high: Int) -> Bool {
  every run in @runs {
    (first, end) = (max(run.to, span.start), min(run.to + run.size, span.end))
    if first < end {
      low <= first - run.to + run.from and end - run.to + run.from <= high
    }
  }
}

spec fn Remap.is_share(self, share: Share) -> Bool {
  share.head.end == share.middle.start
    and share.middle.end == share.tail.start
    and min(share.end, @new_size) <= share.tail.end <= share.end
    and @comes_from(share.middle, share.head.start, share.end)
}

// The shares follow one another, and cover the vector at both of its sizes.
spec fn Remap.is_shared_by(self, shares: [Share]) -> Bool {
  (shares.last()?.end else 0) == max(@old_size, @new_size) and every at, share in shares {
    @is_share(share)
      and share.end <= max(@old_size, @new_size)
      and share.head.start == if at == 0 { 0 } else { shares[at - 1].end }
  }
}
