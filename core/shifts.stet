import ./bits
import ./ranked_set { RankedSet, rank_rises }

// Says how far each record moves in an update, which is the growth of all those before it.
internal type Shifts {
  resized: RankedSet,    // The slots whose records change size.
  distances: List<Int>,  // The growth of none of those, of the first, of the first two, and so on.
}

internal data Resize { slot: u32, growth: Int }

internal fn Shifts.new(slot_count: Size, resizes: [Resize]) -> Shifts {
  claim if are_rising(resizes) {
    every slot in 0..=slot_count { result.distance(slot) == growth_before(resizes, slot) }
  }

  var resized = bits.none_up_to(slot_count), distances = List.filled(resizes.size + 1, 0)
  for at, resize in resizes {
    invariant every slot: Size {
      bits.has(resized, slot) == any i in 0..at { resizes[i].slot == slot }
    }

    invariant every i in 0..=at { distances[i] == resizes[..i].sum(each => each.growth) }

    bits.set(edit resized, resize.slot)
    distances[at + 1] = distances[at] + resize.growth
  }

  set = RankedSet.new(resized)
  prove every slot in 0..=slot_count {
    if are_rising(resizes) {
      set.rank(slot) <= resizes.size and distances[set.rank(slot)] == growth_before(resizes, slot)
    }
  } by {
    rank_splits(set, resizes, slot)
    growth_of_first(resizes, set.rank(slot), slot)
  }

  Shifts { resized: set, distances }
}

// How far a slot's record moves. For the slot after the last, that's how much the vector grows.
internal inline fn Shifts.at(self, slot: u32) -> Int {
  claim result == @distance(slot)

  @distances[@resized.count_below(slot)]
}

// How far the records from `first` to `last` move, or none if a resize comes between them.
internal inline fn Shifts.shared_by(self, first: u32, last: u32) -> Int? {
  claim if result is some(distance) {
    every slot in first..=last { @distance(slot) == distance }
  }

  prove every slot in first..=last {
    @resized.rank(first) <= @resized.rank(slot) <= @resized.rank(last)
  }

  earlier = @resized.count_below(first)
  if earlier == @resized.count_below(last) { @distances[earlier] } else { none }
}

internal spec fn Shifts.distance(self, slot: Int) -> Int {
  @distances.get(@resized.rank(slot)) else 0
}

internal spec fn growth_before(resizes: [Resize], slot: Int) -> Int {
  resizes.sum(each => if each.slot < slot { each.growth } else { 0 })
}

internal spec fn are_rising(resizes: [Resize]) -> Bool {
  every j, later in resizes {
    every i in 0..j { resizes[i].slot < later.slot }
  }
}

// A slot's rank is the number of resizes that come before it.
proof fn rank_splits(set: RankedSet, resizes: [Resize], slot: Size) {
  require are_rising(resizes)
  require every each: Size {
    set.has(each) == any resize in resizes { resize.slot == each }
  }

  claim set.rank(slot) <= resizes.size
  claim every at, resize in resizes { (at < set.rank(slot)) == (resize.slot < slot) }

  if slot > 0 {
    rank_splits(set, resizes, slot - 1)
    prove set.has(slot - 1)
      == (resizes.get(set.rank(slot - 1)) is some(next) and next.slot == slot - 1)
  }
}

proof fn growth_of_first(resizes: [Resize], count: Int, slot: Int) {
  require 0 <= count <= resizes.size
  require every at, resize in resizes { (at < count) == (resize.slot < slot) }
  claim growth_before(resizes, slot) == resizes[..count].sum(each => each.growth)
}
