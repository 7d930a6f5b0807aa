import cellpack { LocalLayout, UnknownMessage }
import sim
import tasks
import ../black_oil { dissolved_gas, pressure, water_saturation }
import ./samples { block, pair, row }

fn in_block(partition: Int) -> LocalLayout {
  block([:water, :oil, :oil_water, :oil, :water, :rock]).local(partition)
}

// An owned value is 100 times one more than its unknown, plus its cell. Every copy is 0.
fn vector_of(local: LocalLayout) -> List<Int> {
  List.filled_by(local.size(), at => {
    entry = local.entry_at(at)
    if local.section().owned().has(at) { 100 * (entry.unknown + 1) + entry.cell } else { 0 }
  })
}

fn block_message(sender: Int, receiver: Int, unknown: Int) -> UnknownMessage<Int> {
  local = in_block(sender)
  local.pack_unknown(receiver, unknown, vector_of(local))
}

test "a message has a value for each copied cell that needs its unknown, in the receiver's order" {
  expect in_block(1).cells() == [5, 4, 2, 1, 3]
  expect block_message(0, 1, dissolved_gas).values == [402, 401]
  expect block_message(2, 1, dissolved_gas).values == [403]
  expect block_message(2, 1, water_saturation).values == []
  expect block_message(0, 1, water_saturation) == UnknownMessage<Int> {
    sender: 0,
    receiver: 1,
    unknown: water_saturation,
    fluids: [:oil_water, :oil],
    values: [202],
  }
}

test "a message is only packed for a neighbor, and a reused one survives a refusal" {
  local = in_block(0)
  values = vector_of(local)
  var message = block_message(2, 0, dissolved_gas)
  for other in [0, 3, -1] {
    expect local.pack_unknown(other, pressure, values) fails :not_a_neighbor(other)
    expect local.pack_unknown_into(other, pressure, values, edit message) fails :not_a_neighbor(
      other
    )
  }

  expect pair().local(0).pack_unknown(2, pressure, [9]) fails :not_a_neighbor(2)
  expect local.pack_unknown(1, pressure, values[1..]) fails :wrong_vector_size(6, 7)
  expect local.pack_unknown_into(1, pressure, values + [0], edit message) fails :wrong_vector_size(
    8,
    7,
  )
  expect message == block_message(2, 0, dissolved_gas)

  local.pack_unknown_into(1, pressure, values, edit message)
  expect message == block_message(0, 1, pressure)
}

// A refusal isn't a panic.
fn panics<E>(call: concurrent fn() fails E) -> Bool {
  tasks.isolated(() => {
    call() catch _ {}
  }) catch _ {
    return true
  }

  false
}

test "packing an unknown that the schema doesn't have panics, even for a non-neighbor" {
  sim.allow_panics(2)
  local = in_block(0)
  (neighbor, unknown) = (each(1, 0), each(-1, 4, 5))
  expect panics(() => { _ = local.pack_unknown(neighbor, unknown, vector_of(local)) })
    == (unknown != 4)
  expect panics(() => {
    var message = block_message(0, 1, pressure)
    local.pack_unknown_into(neighbor, unknown, vector_of(local), edit message)
  }) == (unknown != 4)
}
