type Index = Int where 0 <= it <= 4 * block_size

test "shifts agree with a plain list" (shifts: List<(Index, Index, i8)>) {
  var plain = List.filled_by(4 * block_size, index => 3 * index), offsets = Offsets.new(plain)
  for (a, b, distance) in shifts {
    offsets.shift(min(a, b), max(a, b), distance)
    for index in min(a, b)..max(a, b) { plain[index] += distance }
  }

  expect List.filled_by(offsets.size(), index => offsets.at(index)) == plain
}

test "a search passes over empty records" {
  offsets = Offsets.new([0, 0, 2, 2, 2, 3])
  expect List.filled_by(4, limit => offsets.last_up_to(limit)) == [1, 1, 4, 5]
}
