import ./mesh { Mesh }

const cell_count = 250

test "shifts agree with a plain list" (growths: Map<u8, i8>) {
  owners = List.filled_by(cell_count, cell => u32(cell / 70 % 2))
  partitioning = Partitioning.new(Mesh.box(cell_count, 1, 1), owners, 2)
  expect partitioning.cells.size == 256

  var plain = List<Size>.filled_by(257, slot => 128 * slot)
  var offsets = Offsets.new(partitioning, plain)
  resizes = growths.map((slot, growth) => Resize { slot, growth }).sorted_by(each => each.slot)
  offsets.shift(partitioning, Shifts.new(256, resizes))
  for resize in resizes {
    for slot in resize.slot + 1..plain.size { plain[slot] += resize.growth }
  }

  expect offsets == Offsets.new(partitioning, plain)
  for cell in 0..cell_count {
    expect offsets.starts[cell] == plain[partitioning.home_slot(u32(cell))]
  }
}
