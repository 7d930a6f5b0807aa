// A list of offsets in which a long stretch can be shifted cheaply. When one record changes size,
// every later one moves, and rewriting each offset would cost as much as moving the values does.

const block_size = 64

// An offset is the sum of its own part and its block's part.
internal type Offsets { own_parts: List<Int>, block_parts: List<Int> }
  claim @block_parts.size == @own_parts.size / block_size + 1

internal fn Offsets.new(take offsets: List<Int>) -> Offsets {
  block_parts = List.filled(offsets.size / block_size + 1, 0)
  Offsets { own_parts: offsets, block_parts }
}

internal fn Offsets.size(self) -> Size { @own_parts.size }

internal fn Offsets.at(self, index: Int) -> Int {
  require 0 <= index < @size()
  claim result == @exact(index)

  @own_parts[index] + @block_parts[index / block_size]
}

// The same sum, in arithmetic that can't overflow.
internal spec fn Offsets.exact(self, index: Int) -> Int {
  (@own_parts.get(index) else 0) + (@block_parts.get(index / block_size) else 0)
}

// Adds `distance` to the offsets from `start` up to `end`.
internal simd fn Offsets.shift(edit self, start: Size, end: Size, distance: Int) {
  require start <= end <= @size()
  claim @size() == (old self).size()
  claim every index in 0..@size() {
    @exact(index) == (old self).exact(index) + if start <= index < end { distance } else { 0 }
  }

  blocks_start = min(start.round_up(block_size), end)
  blocks_end = max(end - end % block_size, blocks_start)
  add_to_each(edit @own_parts[start..blocks_start], distance)
  add_to_each(edit @block_parts[blocks_start / block_size..blocks_end / block_size], distance)
  add_to_each(edit @own_parts[blocks_end..end], distance)
}

inline fn add_to_each(edit parts: [Int], distance: Int) {
  for edit part in parts { part += distance }
}

// The index of the last offset that's at most `limit`. The offsets have to be in order.
internal fn Offsets.last_up_to(self, limit: Int) -> Int {
  require @size() > 0 and @at(0) <= limit

  var low = 0, high = @size()
  while high - low > 1 {
    decreases high - low

    middle = (low + high) / 2
    if @at(middle) <= limit { low = middle } else { high = middle }
  }

  low
}
