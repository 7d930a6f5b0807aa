import ./bits
import ./ranked_set { RankedSet }

// Says how far each record moves in an update, which is the growth of all those before it.
internal type Shifts {
  resized: RankedSet,    // The slots whose records change size.
  distances: List<Int>,  // The growth of none of those, of the first, of the first two, and so on.
}

internal data Resize { slot: u32, growth: Int }

// The resizes have to be in rising order of slot.
internal fn Shifts.new(slot_count: Size, resizes: [Resize]) -> Shifts {
  var resized = bits.none_up_to(slot_count), distances = List.filled(resizes.size + 1, 0)
  for at, resize in resizes {
    bits.set(edit resized, resize.slot)
    distances[at + 1] = distances[at] + resize.growth
  }

  Shifts { resized: RankedSet.new(resized), distances }
}

// How far a slot's record moves. For the slot after the last, that's how much the vector grows.
internal inline fn Shifts.at(self, slot: u32) -> Int { @distances[@resized.count_below(slot)] }

// How far the records from `first` to `last` move, or none if a resize comes between them.
internal inline fn Shifts.shared_by(self, first: u32, last: u32) -> Int? {
  earlier = @resized.count_below(first)
  if earlier == @resized.count_below(last) { @distances[earlier] } else { none }
}
