import cellpack { Fluids, LocalLayout, Problem, UnknownMessage }
import sim
import tasks
import ../black_oil { dissolved_gas, pressure, vaporized_oil, water_saturation }
import ./samples { block, defaults, pair, row }

fn in_block(partition: Int) -> LocalLayout {
  block([:water, :oil, :oil_water, :oil, :water, :rock]).local(partition)
}

// An owned value is 100 times one more than its unknown, plus its cell. Every copy is 0.
fn vector_of(local: LocalLayout) -> List<Int> {
  List.filled_by(local.size(), at => {
    entry = local.entry_at(at)
    if local.section().owned().has(at) { 100 * (entry.unknown + 1) + entry.cell } else { 0 }
  })
}

fn block_message(sender: Int, receiver: Int, unknown: Int) -> UnknownMessage<Int> {
  local = in_block(sender)
  local.pack_unknown(receiver, unknown, vector_of(local))
}

test "a message has a value for each copied cell that needs its unknown, in the receiver's order" {
  expect in_block(1).cells() == [5, 4, 2, 1, 3]
  expect block_message(0, 1, dissolved_gas).values == [402, 401]
  expect block_message(2, 1, dissolved_gas).values == [403]
  expect block_message(2, 1, water_saturation).values == []
  expect block_message(0, 1, water_saturation) == UnknownMessage<Int> {
    sender: 0,
    receiver: 1,
    unknown: water_saturation,
    fluids: [:oil_water, :oil],
    values: [202],
  }
}

test "a message is only packed for a neighbor, and a reused one survives a refusal" {
  local = in_block(0)
  values = vector_of(local)
  var message = block_message(2, 0, dissolved_gas)
  for other in [0, 3, -1] {
    expect local.pack_unknown(other, pressure, values) fails :not_a_neighbor(other)
    expect local.pack_unknown_into(other, pressure, values, edit message) fails :not_a_neighbor(
      other
    )
  }

  expect pair().local(0).pack_unknown(2, pressure, [9]) fails :not_a_neighbor(2)
  expect local.pack_unknown(1, pressure, values[1..]) fails :wrong_vector_size(6, 7)
  expect local.pack_unknown_into(1, pressure, values + [0], edit message) fails :wrong_vector_size(
    8,
    7,
  )
  expect message == block_message(2, 0, dissolved_gas)

  local.pack_unknown_into(1, pressure, values, edit message)
  expect message == block_message(0, 1, pressure)
}

data Side { local: LocalLayout, values: List<F64>, message: UnknownMessage<F64> }

fn in_row(partition: Int, take values: List<F64>) -> Side {
  Side {
    local: row([:water, :oil_water, :oil, :rock]).local(partition),
    values,
    message: UnknownMessage { sender: 0, receiver: 0, unknown: 0, fluids: [], values: [] },
  }
}

fn left_of_row() -> Side { in_row(0, [10.0, 20.0, 0.3, 21.0, 7.0, 8.0]) }

fn right_of_row() -> Side { in_row(1, [30.0, 31.0, 4.0, 5.0, 6.0]) }

fn trade(edit left: Side, edit right: Side, unknown: Int) {
  left.local.pack_unknown_into(1, unknown, left.values, edit left.message)
  right.local.pack_unknown_into(0, unknown, right.values, edit right.message)
  left.local.unpack_unknown(right.message, unknown, edit left.values)
  right.local.unpack_unknown(left.message, unknown, edit right.values)
}

test "a trade sets just one unknown, and trading each in turn does what whole records do" {
  var left = left_of_row(), right = right_of_row()
  trade(edit left, edit right, pressure)
  expect left.message.values == [20.0] and right.message.values == [30.0]
  expect left.values == [10.0, 20.0, 0.3, 21.0, 30.0, 8.0]
  expect right.values == [30.0, 31.0, 20.0, 5.0, 6.0]

  trade(edit left, edit right, dissolved_gas)
  expect left.message.values == [21.0] and right.message.values == [31.0]

  trade(edit left, edit right, water_saturation)
  expect left.message.values == [0.3] and right.message.values == []
  expect left.values == [10.0, 20.0, 0.3, 21.0, 30.0, 31.0]
  expect right.values == [30.0, 31.0, 20.0, 0.3, 21.0]

  var whole_left = left_of_row().values, whole_right = right_of_row().values
  left.local.unpack(right.local.pack(0, whole_right), edit whole_left)
  right.local.unpack(left.local.pack(1, whole_left), edit whole_right)
  expect whole_left == left.values and whole_right == right.values
}

test "a trade follows an update" {
  var left = left_of_row(), right = right_of_row()
  to_right = left.local.notice_for(1, [:water, :gas])
  to_left = right.local.notice_for(0, [:rock, :oil_water])
  left.local.update([:water, :gas], [to_left]).apply(edit left.values, defaults)
  right.local.update([:rock, :oil_water], [to_right]).apply(edit right.values, defaults)
  expect left.values == [10.0, 20.0, 0.0, 7.0, 0.05, 8.0]
  expect right.values == [30.0, 0.05, 31.0, 4.0, 0.0]

  trade(edit left, edit right, pressure)
  expect left.values == [10.0, 20.0, 0.0, 30.0, 0.05, 8.0]
  expect right.values == [30.0, 0.05, 31.0, 20.0, 0.0]
}

// Turns a message into plain numbers and back, as a caller would to carry it.
fn rebuilt(message: UnknownMessage<Int>) -> UnknownMessage<Int> {
  codes = message.fluids.map(fluids => u8(Int(fluids)))
  UnknownMessage {
    sender: message.sender,
    receiver: message.receiver,
    unknown: message.unknown,
    fluids: codes.map(code => Fluids.all[code]),
    values: message.values,
  }
}

test "messages may arrive in either order, and may have been rebuilt" {
  local = in_block(1)
  is_rebuilt = each(false, true)
  var values = vector_of(local), senders = each([0, 2], [2, 0])
  for sender in senders {
    gas = block_message(sender, 1, dissolved_gas)
    local.unpack_unknown(if is_rebuilt { rebuilt(gas) } else { gas }, dissolved_gas, edit values)
  }

  expect values == [104, 0, 0, 402, 0, 401, 0, 403]

  water = block_message(0, 1, water_saturation)
  arrived = if is_rebuilt { rebuilt(water) } else { water }
  local.unpack_unknown(arrived, water_saturation, edit values)
  expect values == [104, 0, 202, 402, 0, 401, 0, 403]
}

// Why a message is refused, which has to leave the vector as it was.
fn refusal(
  local: LocalLayout,
  message: UnknownMessage<Int>,
  unknown: Int,
  extra: Int = 0,
) -> Problem? {
  before = List.filled(local.size() + extra, 7)
  var values = copy before
  local.unpack_unknown(message, unknown, edit values) catch problem {
    expect values == before
    return problem
  }

  none
}

test "a message is refused if any part of it is wrong, or the vector is" {
  (local, good) = (in_block(1), block_message(0, 1, pressure))
  expect refusal(local, good, pressure) is none
  expect refusal(in_block(2), good, pressure) == :wrong_receiver(0, 1)
  expect refusal(local, good, pressure, -1) == :wrong_vector_size(7, 8)
  expect refusal(local, good, pressure, 1) == :wrong_vector_size(9, 8)
  for sender in [1, 3, -1, 1 << 32] {
    expect refusal(local, UnknownMessage { ..good, sender }, pressure) == :not_a_neighbor(sender)
  }

  expect refusal(local, UnknownMessage { ..good, values: [102, 101, 1] }, pressure)
    == :wrong_values_sent(0, 3, 2)
  expect refusal(local, UnknownMessage { ..good, values: [102] }, pressure)
    == :wrong_values_sent(0, 1, 2)
  expect refusal(local, UnknownMessage { ..good, fluids: [:oil_water] }, pressure)
    == :wrong_cells_sent(0, 1, 2)
}

test "a message for another unknown is refused, even if it has the right number of values" {
  (local, gas) = (in_block(1), block_message(0, 1, dissolved_gas))
  expect gas.values.size == block_message(0, 1, pressure).values.size
  expect refusal(local, gas, pressure) == :wrong_unknown(0, dissolved_gas, pressure)
  expect refusal(local, block_message(2, 1, water_saturation), vaporized_oil)
    == :wrong_unknown(2, water_saturation, vaporized_oil)
  for unknown in [-1, 5] {
    expect refusal(local, UnknownMessage { ..gas, unknown }, pressure)
      == :wrong_unknown(0, unknown, pressure)
  }
}

test "a process that missed an update finds out, even though the number of values agrees" {
  // The water has moved from cell 2 to cell 1, so its saturation would land on the wrong one.
  sender = block([:water, :oil_water, :oil, :oil, :water, :rock]).local(0)
  water = sender.pack_unknown(1, water_saturation, vector_of(sender))
  expect water.values == [201]
  expect refusal(in_block(1), water, water_saturation) == :different_fluids(0, 2)

  pressures = sender.pack_unknown(1, pressure, vector_of(sender))
  expect refusal(in_block(1), pressures, pressure) == :different_fluids(0, 2)
}

test "a message with several faults is refused for the first" {
  local = in_block(1)
  var message = UnknownMessage<Int> { sender: 1, receiver: 2, unknown: 1, fluids: [], values: [] }
  expect refusal(local, message, pressure, 1) == :wrong_vector_size(9, 8)
  expect refusal(local, message, pressure) == :wrong_receiver(1, 2)
  message.receiver = 1
  expect refusal(local, message, pressure) == :not_a_neighbor(1)
  message.sender = 2
  expect refusal(local, message, pressure) == :wrong_unknown(2, 1, 0)
  message.unknown = pressure
  expect refusal(local, message, pressure) == :wrong_cells_sent(2, 0, 1)
  message.fluids = [:rock]
  expect refusal(local, message, pressure) == :different_fluids(2, 3)
  message.fluids = [:oil]
  expect refusal(local, message, pressure) == :wrong_values_sent(2, 0, 1)
}

// A refusal isn't a panic.
fn panics<E>(call: concurrent fn() fails E) -> Bool {
  tasks.isolated(() => {
    call() catch _ {}
  }) catch _ {
    return true
  }

  false
}

test "packing an unknown that the schema doesn't have panics, even for a non-neighbor" {
  sim.allow_panics(2)
  local = in_block(0)
  (neighbor, unknown) = (each(1, 0), each(-1, 4, 5))
  expect panics(() => { _ = local.pack_unknown(neighbor, unknown, vector_of(local)) })
    == (unknown != 4)
  expect panics(() => {
    var message = block_message(0, 1, pressure)
    local.pack_unknown_into(neighbor, unknown, vector_of(local), edit message)
  }) == (unknown != 4)
}

test "so does unpacking one, whatever the message says" {
  sim.allow_panics(1)
  (local, unknown) = (in_block(1), each(-1, 4, 5))
  message = UnknownMessage { ..block_message(0, each(1, 2), pressure), unknown: each(0, unknown) }
  expect panics(() => {
    var values = vector_of(local)
    local.unpack_unknown(message, unknown, edit values)
  }) == (unknown != 4)
}
