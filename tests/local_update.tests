import cellpack { Fill, Fluids, Notice, Problem, Run }
import random
import ../black_oil
import ./helpers { defaults, update }
import ./model { positions, random_world, runs_of }
import ./samples { block, pair, row_processes, wet_row }

test "notices carry the new fluids of copies, so a remap covers those too" {
  var (left, right) = row_processes()
  to_right = left.local.notice_for(1, [:water, :oil_water])
  to_left = right.local.notice_for(0, [:rock, :oil])
  expect to_right == Notice { sender: 0, receiver: 1, fluids: [:oil_water] }
  expect to_left == Notice { sender: 1, receiver: 0, fluids: [:oil] }

  remap = left.local.update([:water, :oil_water], [to_left])
  expect remap.runs == [Run { from: 0, to: 0, size: 2 }, Run { from: 2, to: 3, size: 3 }]
  expect remap.fills == [Fill { at: 2, cell: 1, unknown: black_oil.water_saturation }]

  remap.apply(edit left.values, defaults)
  update(edit right, [:rock, :oil], to_right)
  expect left.values == [10.0, 20.0, 0.05, 21.0, 7.0, 8.0]
  expect right.values == [30.0, 31.0, 5.0, 0.05, 6.0]
}

test "a local update leaves alone the whole layout, and a copy that was kept for a retry" {
  whole = pair()
  var local = whole.local(0)
  kept = copy local
  _ = local.update([:oil], [Notice { sender: 1, receiver: 0, fluids: [:gas] }])
  expect local.size() == 4 and kept.size() == 1 and kept.fluids == [:water, :rock]
  expect whole.size() == 2 and whole.fluids == [:water, :rock]
}

// Why the block's partition 1 refuses an update, which has to leave it as it was.
fn refusal(fluids: [Fluids], notices: [Notice]) -> Problem? {
  var local = block().local(1)
  _ = local.update(fluids, notices) catch problem {
    expect local.fluids == List.filled(5, Fluids.water) and local.size() == 5
    expect List.filled_by(5, place => local.offset_by_place(place, 0) else -1) == [0, 1, 2, 3, 4]
    return problem
  }

  none
}

test "an update needs the right list, and just the right notice from each neighbor" {
  oil: List<Fluids> = [:oil, :oil]
  from_0 = block().local(0).notice_for(1, oil)
  from_2 = block().local(2).notice_for(1, oil)
  expect refusal(oil, [from_0, from_2]) is none and refusal(oil, [from_2, from_0]) is none

  expect refusal(oil, []) == :missing_notice(0)
  expect refusal(oil, [from_0]) == :missing_notice(2)
  expect refusal(oil, [from_0, from_0]) == :repeated_notice(0)
  expect refusal(oil, [from_0, from_2, from_2]) == :repeated_notice(2)
  expect refusal(oil, [from_0, block().local(2).notice_for(0, oil)]) == :wrong_receiver(2, 0)
  expect refusal([:oil, :oil, :oil], [from_0, from_2]) == :wrong_fluids_count(3, 2)
  expect refusal([:oil], [from_0, from_2]) == :wrong_fluids_count(1, 2)
  expect refusal(oil, [from_0, Notice { ..from_2, fluids: [] }]) == :wrong_cells_sent(2, 0, 1)
  expect refusal(oil, [from_0, Notice { ..from_2, fluids: oil }]) == :wrong_cells_sent(2, 2, 1)
  for sender in [1, 3, -1, (1 << 32) + 2] {
    expect refusal(oil, [from_0, from_2, Notice { ..from_2, sender }]) == :not_a_neighbor(sender)
  }
}

test "an update with several faults is refused for the first" {
  var local = wet_row().local(1), notice = Notice { sender: 1, receiver: 0, fluids: [] }
  expect local.update([:rock], [notice]) fails :wrong_fluids_count(1, 2)
  expect local.update([:rock, :oil], [notice]) fails :wrong_receiver(1, 0)
  notice.receiver = 1
  expect local.update([:rock, :oil], [notice]) fails :not_a_neighbor(1)
  notice.sender = 0
  expect local.update([:rock, :oil], [notice]) fails :wrong_cells_sent(0, 0, 1)

  good = wet_row().local(0).notice_for(1, [:water, :oil_water])
  expect local.update([:rock, :oil], [good, notice]) fails :repeated_notice(0)
}

test "a notice is only made for a neighbor, from a list of the right length" {
  local = pair().local(0)
  expect local.notice_for(1, []) fails :wrong_fluids_count(0, 1)
  expect local.notice_for(1, [:oil, :oil]) fails :wrong_fluids_count(2, 1)
  for other in [0, 2, 3, -1] {
    expect local.notice_for(other, [:oil]) fails :not_a_neighbor(other)
  }
}

test "a partition with no cells has no neighbors, and an empty remap" {
  var local = pair().local(2)
  expect local.cells().is_empty() and local.neighbors().is_empty() and local.size() == 0

  remap = local.update([], [])
  expect remap.runs.is_empty() and remap.fills.is_empty()
  expect remap.old_size == 0 and remap.new_size == 0
}

test "a series of local updates agrees with the model, and uses the fewest runs" (seed: u32) {
  var rng = random.new(seed), world = random_world(edit rng)
  whole = world.layout()
  var locals = List.filled_by(world.partition_count, partition => whole.local(partition))
  for _ in 0..3 {
    before = world.entries()
    world.stir(edit rng)
    lists = locals.map(local => local.owned_cells().map(cell => world.fluids[cell]))
    for receiver in 0..world.partition_count {
      var notices = List<Notice>()
      for sender in world.neighbors_of(receiver) {
        fluids = world.cells_sent(sender, receiver).map(cell => world.fluids[cell])
        notices.push(Notice { sender, receiver, fluids })
        expect notices.last() == locals[sender].notice_for(receiver, lists[sender])
      }

      rng.shuffle(edit notices)
      remap = locals[receiver].update(lists[receiver], notices)

      was = positions(before.filter(entry => entry.partition == receiver))
      after = world.entries().filter(entry => entry.partition == receiver)
      var moves = List<(Int, Int)>(), fills = List<Fill>()
      for at, entry in after {
        expect locals[receiver].entry_at(at) == entry
        if was.get(entry) is some(from) {
          moves.push((from, at))
        } else {
          fills.push(Fill { at, cell: u32(entry.cell), unknown: u32(entry.unknown) })
        }
      }

      expect remap.runs == runs_of(moves) and remap.fills == fills
      expect remap.old_size == was.size and remap.new_size == after.size
      expect locals[receiver].size() == after.size
    }
  }
}
