import parallel
import ./ranges { Span }

// The numbers below `total`, cut into batches for the cores to share. Only the last may be short.
internal type Batches { total: Size, size: Size } where size > 0

internal fn Batches.new(total: Size, size: Size) -> Batches { Batches { total, size } }

internal fn Batches.count(self) -> Size { @total.ceil_div(@size) }

// Where a batch starts. For the one after the last, that's the total.
internal fn Batches.start(self, batch: Size) -> Size { min(batch * @size, @total) }

internal fn Batches.span(self, batch: Size) -> Span {
  Span { start: @start(batch), end: @start(batch + 1) }
}

// Works on the batches in parallel, and returns their results in order.
internal fn Batches.map<R>(self, work: pure fn(Span) -> R) -> List<R> {
  parallel.filled_by(@count(), batch => work(@span(batch)))
}
