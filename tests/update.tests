import cellpack { Fill, Fluids, Layout, Mesh, Run, Schema }
import random
import ../black_oil
import ./model { positions, random_world, runs_of }

fn one_partition(fluids: [Fluids]) -> Layout {
  Layout.new(Mesh.box(fluids.size, 1, 1), fluids.map(_ => u32(0)), 1, black_oil.schema(), fluids)
}

test "a record that keeps its size doesn't pass one unknown's value to another" {
  var layout = one_partition([:oil_water]), values: List<F64> = [200.0, 0.25, 90.0]
  layout.update([:oil_gas_water]).apply(edit values, [1.0, 2.0, 3.0, 4.0, 5.0])
  expect values == [200.0, 0.25, 3.0]

  // An unknown that comes back is new again.
  layout.update([:oil_water]).apply(edit values, [1.0, 2.0, 3.0, 4.0, 5.0])
  expect values == [200.0, 0.25, 4.0]
}

test "one changed cell makes two runs, wherever it is" {
  var fluids = List.filled(200, Fluids.water), layout = one_partition(fluids)
  expect layout.update(fluids).runs == [Run { from: 0, to: 0, size: 200 }]

  cell = each(0..199)
  fluids[cell] = :oil
  remap = layout.update(fluids)
  expect remap.runs == [
    Run { from: 0, to: 0, size: cell + 1 },
    Run { from: cell + 1, to: cell + 2, size: 199 - cell },
  ]
  expect remap.fills == [Fill { at: cell + 1, cell: u32(cell), unknown: black_oil.dissolved_gas }]
}

test "odd floats survive with the same bits" {
  odd: List<F64> = [-0.0, F64.from_bits(1), -F64.infinity(), 0.0 / 0.0]
  var layout = one_partition([:rock, :water, :water, :water, :water]), values = copy odd
  layout.update(List.filled(5, Fluids.water)).apply(edit values, [-0.0, 1.0, 1.0, 1.0, 1.0])
  expect values.map(value => value.bits()) == [u64(1) << 63] + odd.map(value => value.bits())
}

test "NaNs that are kept as u64 survive with their own payloads" {
  nans: List<u64> = [0x7ff8_0000_0000_0001, 0x7ff0_0000_0000_0002, 0xffff_ffff_ffff_ffff]
  var layout = one_partition([:rock, :water, :water]), values = copy nans[1..], target = [u64(0); 3]
  remap = layout.update([:water, :water, :water])
  remap.apply_into(values, edit target, [nans[0]; 5])
  remap.apply(edit values, [nans[0]; 5])
  expect values == nans and target == nans
}

test "an update with the wrong number of cells changes nothing" {
  var layout = one_partition([:oil, :oil])
  expect layout.update([:water]) fails :wrong_fluids_count(1, 2)
  expect layout.fluids == [:oil, :oil] and layout.size() == 4
}

test "a layout that was kept for a retry isn't disturbed by an update" {
  var layout = one_partition([:water, :oil])
  kept = copy layout
  _ = layout.update([:oil_water, :oil])
  expect layout.offset(1, black_oil.pressure) == 3 and kept.offset(1, black_oil.pressure) == 1
}

test "a series of updates agrees with the model, and uses the fewest runs" (seed: u32) {
  var rng = random.new(seed), world = random_world(edit rng), layout = world.layout()
  var values = List.filled_by(layout.size(), at => at)
  for round in 1..=4 {
    before = positions(world.entries())
    world.stir(edit rng)
    after = world.entries()
    defaults = List.filled_by(world.unknown_count, unknown => -100 * round - unknown)
    var expected = List<Int>(), moves = List<(Int, Int)>(), fills = List<Fill>()
    for at, entry in after {
      if before.get(entry) is some(from) {
        expected.push(values[from])
        moves.push((from, at))
      } else {
        expected.push(defaults[entry.unknown])
        fills.push(Fill { at, cell: u32(entry.cell), unknown: u32(entry.unknown) })
      }
    }

    remap = layout.update(world.fluids)
    expect remap.runs == runs_of(moves) and remap.fills == fills

    var target = List.filled(remap.new_size, -1)
    remap.apply_into(values, edit target, defaults)
    remap.apply(edit values, defaults)
    expect values == expected and target == expected

    expect List.filled_by(layout.size(), at => layout.entry_at(at)) == after
    for at, entry in after {
      expect layout.offset_in(entry.partition, entry.cell, entry.unknown) == at
    }

    expect layout.exchanges() == world.layout().exchanges()
  }
}

test "copies that were up to date still are after a remap" (seed: u32) {
  var rng = random.new(seed), world = random_world(edit rng), layout = world.layout()
  var values = List.filled_by(layout.size(), at => at)
  layout.refresh_copies(edit values)
  world.stir(edit rng)
  layout.update(world.fluids).apply(edit values, List.filled_by(world.unknown_count, at => -1 - at))

  var refreshed = copy values
  layout.refresh_copies(edit refreshed)
  expect refreshed == values
}

test "a vector may grow past 2^32 values" {
  count = 66_000
  schema = Schema.new(u32(count), (fluids, unknown) => fluids.has_oil or unknown < 65_075)
  var fluids = List.filled(count, Fluids.water)
  var layout = Layout.new(Mesh.new(count), fluids.map(_ => u32(0)), 1, schema, fluids)
  expect layout.size() < 1 << 32

  fluids[..100].fill(:oil)
  size = 100 * count + (count - 100) * 65_075
  expect layout.update(fluids).new_size == size
  expect layout.offset(count - 1, 0) == size - 65_075 and size - 65_075 > 1 << 32
  expect layout.entry_at(size - 1).cell == count - 1
}
