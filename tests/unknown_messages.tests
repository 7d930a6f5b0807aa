import cellpack { LocalLayout, Problem, UnknownMessage }
import sim
import ../black_oil { dissolved_gas, pressure, vaporized_oil, water_saturation }
import ./helpers { Process, blank_unknown_message, panics, rebuilt, update_both }
import ./samples { block, pair, process_of, wet_row_processes }

fn in_block(partition: Int) -> Process<Int> {
  process_of(block([:water, :oil, :oil_water, :oil, :water, :rock]), partition)
}

test "a message has a value for each copied cell that needs its unknown, in the receiver's order" {
  expect in_block(1).local.cells() == [5, 4, 2, 1, 3]
  expect in_block(0).pack_unknown(1, dissolved_gas).values == [402, 401]
  expect in_block(2).pack_unknown(1, dissolved_gas).values == [403]
  expect in_block(2).pack_unknown(1, water_saturation).values == []
  expect in_block(0).pack_unknown(1, water_saturation) == UnknownMessage<Int> {
    sender: 0,
    receiver: 1,
    unknown: water_saturation,
    fluids: [:oil_water, :oil],
    values: [202],
  }
}

test "a message is only packed for a neighbor, and a reused one survives a refusal" {
  Process { local, values } = in_block(0)
  var message = in_block(2).pack_unknown(0, dissolved_gas)
  for other in [0, 3, -1] {
    expect local.pack_unknown(other, pressure, values) fails :not_a_neighbor(other)
    expect local.pack_unknown_into(other, pressure, values, edit message) fails :not_a_neighbor(
      other
    )
  }

  expect pair().local(0).pack_unknown(2, pressure, [9]) fails :not_a_neighbor(2)
  expect local.pack_unknown(1, pressure, values[1..]) fails :wrong_vector_size(6, 7)
  expect local.pack_unknown_into(1, pressure, values + [0], edit message) fails :wrong_vector_size(
    8,
    7,
  )
  expect message == in_block(2).pack_unknown(0, dissolved_gas)

  local.pack_unknown_into(1, pressure, values, edit message)
  expect message == in_block(0).pack_unknown(1, pressure)
}

// `sent` has a message for each side to reuse.
fn trade(
  edit left: Process<F64>,
  edit right: Process<F64>,
  unknown: Int,
  edit sent: [UnknownMessage<F64>],
) {
  left.local.pack_unknown_into(1, unknown, left.values, edit sent[0])
  right.local.pack_unknown_into(0, unknown, right.values, edit sent[1])
  left.unpack_unknown(sent[1], unknown)
  right.unpack_unknown(sent[0], unknown)
}

test "a trade sets just one unknown, and trading each in turn does what whole records do" {
  var (left, right) = wet_row_processes()
  var sent = List.filled(2, blank_unknown_message<F64>())
  trade(edit left, edit right, pressure, edit sent)
  expect sent[0].values == [20.0] and sent[1].values == [30.0]
  expect left.values == [10.0, 20.0, 0.3, 21.0, 30.0, 8.0]
  expect right.values == [30.0, 31.0, 20.0, 5.0, 6.0]

  trade(edit left, edit right, dissolved_gas, edit sent)
  expect sent[0].values == [21.0] and sent[1].values == [31.0]

  trade(edit left, edit right, water_saturation, edit sent)
  expect sent[0].values == [0.3] and sent[1].values == []
  expect left.values == [10.0, 20.0, 0.3, 21.0, 30.0, 31.0]
  expect right.values == [30.0, 31.0, 20.0, 0.3, 21.0]

  var (whole_left, whole_right) = wet_row_processes()
  whole_left.unpack(whole_right.pack(0))
  whole_right.unpack(whole_left.pack(1))
  expect whole_left.values == left.values and whole_right.values == right.values
}

test "a trade follows an update" {
  var (left, right) = wet_row_processes()
  update_both(edit left, [:water, :gas], edit right, [:rock, :oil_water])
  expect left.values == [10.0, 20.0, 0.0, 7.0, 0.05, 8.0]
  expect right.values == [30.0, 0.05, 31.0, 4.0, 0.0]

  var sent = List.filled(2, blank_unknown_message<F64>())
  trade(edit left, edit right, pressure, edit sent)
  expect left.values == [10.0, 20.0, 0.0, 30.0, 0.05, 8.0]
  expect right.values == [30.0, 0.05, 31.0, 20.0, 0.0]
}

test "messages may arrive in either order, and may have been rebuilt" {
  var messages = each([0, 2], [2, 0]).map(sender => in_block(sender).pack_unknown(1, dissolved_gas))
  messages.push(in_block(0).pack_unknown(1, water_saturation))
  if each(false, true) {
    for edit message in messages {
      message = UnknownMessage { ..message, fluids: rebuilt(message.fluids) }
    }
  }

  var receiver = in_block(1)
  for gas in messages[..2] { receiver.unpack_unknown(gas, dissolved_gas) }
  expect receiver.values == [104, 0, 0, 402, 0, 401, 0, 403]

  receiver.unpack_unknown(messages[2], water_saturation)
  expect receiver.values == [104, 0, 202, 402, 0, 401, 0, 403]
}

// Why a message is refused, which has to leave the vector as it was.
fn refusal(
  local: LocalLayout,
  message: UnknownMessage<Int>,
  unknown: Int,
  extra: Int = 0,
) -> Problem? {
  before = List.filled(local.size() + extra, 7)
  var values = copy before
  local.unpack_unknown(message, unknown, edit values) catch problem {
    expect values == before
    return problem
  }

  none
}

test "a message is refused if any part of it is wrong, or the vector is" {
  (local, good) = (in_block(1).local, in_block(0).pack_unknown(1, pressure))
  expect refusal(local, good, pressure) is none
  expect refusal(in_block(2).local, good, pressure) == :wrong_receiver(0, 1)
  expect refusal(local, good, pressure, -1) == :wrong_vector_size(7, 8)
  expect refusal(local, good, pressure, 1) == :wrong_vector_size(9, 8)
  for sender in [1, 3, -1, 1 << 32] {
    expect refusal(local, UnknownMessage { ..good, sender }, pressure) == :not_a_neighbor(sender)
  }

  expect refusal(local, UnknownMessage { ..good, values: [102, 101, 1] }, pressure)
    == :wrong_values_sent(0, 3, 2)
  expect refusal(local, UnknownMessage { ..good, values: [102] }, pressure)
    == :wrong_values_sent(0, 1, 2)
  expect refusal(local, UnknownMessage { ..good, fluids: [:oil_water] }, pressure)
    == :wrong_cells_sent(0, 1, 2)
}

test "a message for another unknown is refused, even if it has the right number of values" {
  (local, gas) = (in_block(1).local, in_block(0).pack_unknown(1, dissolved_gas))
  expect gas.values.size == in_block(0).pack_unknown(1, pressure).values.size
  expect refusal(local, gas, pressure) == :wrong_unknown(0, dissolved_gas, pressure)
  expect refusal(local, in_block(2).pack_unknown(1, water_saturation), vaporized_oil)
    == :wrong_unknown(2, water_saturation, vaporized_oil)
  for unknown in [-1, 5] {
    expect refusal(local, UnknownMessage { ..gas, unknown }, pressure)
      == :wrong_unknown(0, unknown, pressure)
  }
}

test "a process that missed an update finds out, even though the number of values agrees" {
  // The water has moved from cell 2 to cell 1, so its saturation would land on the wrong one.
  sender = process_of(block([:water, :oil_water, :oil, :oil, :water, :rock]), 0)
  water = sender.pack_unknown(1, water_saturation)
  expect water.values == [201]
  expect refusal(in_block(1).local, water, water_saturation) == :different_fluids(0, 2)

  pressures = sender.pack_unknown(1, pressure)
  expect refusal(in_block(1).local, pressures, pressure) == :different_fluids(0, 2)
}

test "a message with several faults is refused for the first" {
  local = in_block(1).local
  var message = UnknownMessage<Int> { sender: 1, receiver: 2, unknown: 1, fluids: [], values: [] }
  expect refusal(local, message, pressure, 1) == :wrong_vector_size(9, 8)
  expect refusal(local, message, pressure) == :wrong_receiver(1, 2)
  message.receiver = 1
  expect refusal(local, message, pressure) == :not_a_neighbor(1)
  message.sender = 2
  expect refusal(local, message, pressure) == :wrong_unknown(2, 1, 0)
  message.unknown = pressure
  expect refusal(local, message, pressure) == :wrong_cells_sent(2, 0, 1)
  message.fluids = [:rock]
  expect refusal(local, message, pressure) == :different_fluids(2, 3)
  message.fluids = [:oil]
  expect refusal(local, message, pressure) == :wrong_values_sent(2, 0, 1)
}

test "packing an unknown that the schema doesn't have panics, even for a non-neighbor" {
  sim.allow_panics(2)
  Process { local, values } = in_block(0)
  (neighbor, unknown) = (each(1, 0), each(-1, 4, 5))
  expect panics(() => local.pack_unknown(neighbor, unknown, values)) == (unknown != 4)
  expect panics(() => {
    var message = in_block(0).pack_unknown(1, pressure)
    local.pack_unknown_into(neighbor, unknown, values, edit message)
  }) == (unknown != 4)
}

test "so does unpacking one, whatever the message says" {
  sim.allow_panics(1)
  unknown = each(-1, 4, 5)
  packed = in_block(0).pack_unknown(each(1, 2), pressure)
  message = UnknownMessage { ..packed, unknown: each(0, unknown) }
  expect panics(() => {
    var receiver = in_block(1)
    receiver.unpack_unknown(message, unknown)
  }) == (unknown != 4)
}
