import random
import ../black_oil
import ../tests/model { random_world }

// The tests in tests/ compare a single batch with the plain model.
test "an update in small batches is the same as one in a single batch" (seed: u32) {
  var rng = random.new(seed), world = random_world(edit rng)
  var whole = world.layout(), batched = world.layout()
  for _ in 0..3 {
    world.stir(edit rng)
    expect batched.change_fluids(world.fluids, 64) == whole.update(world.fluids)
    expect batched == whole
  }
}

test "an update of several rounds of batches is too" (seed: u32) {
  var rng = random.new(seed), fluids = List.filled_by(13 * 13 * 13, _ => Fluids.all[rng.below(8)])
  owners = List.filled_by(fluids.size, cell => u32(cell % 13 / 5))
  var whole = Layout.new(Mesh.box(13, 13, 13), owners, 3, black_oil.schema(), fluids)
  var batched = copy whole
  for _ in 0..rng.below(2000) { fluids[rng.below(fluids.size)] = Fluids.all[rng.below(8)] }
  expect batched.change_fluids(fluids, 64) == whole.update(fluids)
  expect batched == whole
}

test "a refresh in bands is the same as one on a single core" (seed: u32) {
  var rng = random.new(seed)
  partition_count = 1 + rng.below(50)
  owners = List.filled_by(60, _ => u32(rng.below(partition_count)))
  fluids = owners.map(_ => Fluids.all[rng.below(8)])
  layout = Layout.new(Mesh.box(5, 4, 3), owners, u32(partition_count), black_oil.schema(), fluids)
  var plain = List.filled_by(layout.size(), at => at), banded = copy plain
  refresh_on_one_core(layout.offsets.link_runs, edit plain)
  Schedule.new(layout.partitioning.value).refresh(layout.offsets, edit banded)
  expect banded == plain
}
