// The positions from `start` up to, but not including, `end`.
pub data Span { start: Size, end: Size } where start <= end

pub fn Span.size(self) -> Size { @end - @start }

pub fn Span.has(self, at: Int) -> Bool { @start <= at < @end }

// One partition's share of a vector. Its boundary cells are those that touch an outside cell, and
// its copies are of those outside cells.
pub data Section { interior: Span, boundary: Span, copies: Span }
  where interior.end == boundary.start and boundary.end == copies.start

pub fn Section.owned(self) -> Span { Span { start: @interior.start, end: @boundary.end } }

pub fn Section.whole(self) -> Span { Span { start: @interior.start, end: @copies.end } }
