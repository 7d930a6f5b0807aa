import cellpack { Message, Problem }
import ./helpers { rebuilt, update, update_both }
import ./samples { block, pair, process_of, row_processes, traded_row_processes }

test "messages bring the copies up to date after an update" {
  var (left, right) = row_processes()
  update_both(edit left, [:water, :oil_water], edit right, [:rock, :oil])

  right.unpack(left.pack(1))
  left.unpack(right.pack(0))
  expect left.values == [10.0, 20.0, 0.05, 21.0, 30.0, 31.0]
  expect right.values == [30.0, 31.0, 20.0, 0.05, 21.0]
}

test "a process that missed an update finds out, even though the sizes agree" {
  var (left, right) = row_processes()
  to_right = left.local.notice_for(1, [:water, :gas])
  update(edit left, [:water, :gas], right.local.notice_for(0, [:rock, :oil]))
  expect left.values == [10.0, 20.0, 0.0, 7.0, 8.0]

  message = left.pack(1)
  expect message.fluids == [:gas] and message.values == [20.0, 0.0]
  expect right.unpack(message) fails :different_fluids(0, 1)
  expect right.values == [30.0, 31.0, 5.0, 6.0]

  update(edit right, [:rock, :oil], to_right)
  right.unpack(message)
  expect right.values == [30.0, 31.0, 20.0, 0.0]
}

test "a message sets just its sender's copies, in the receiver's order" {
  sender = process_of(block(), 0)
  expect sender.local.owned_cells() == [2, 1]
  expect sender.pack(1).values == [102, 101] and sender.pack(2).values == [101]

  var receiver = process_of(block(), 1)
  expect receiver.local.cells() == [5, 4, 2, 1, 3]

  var messages = [process_of(block(), 2).pack(1), sender.pack(1)]
  if each(false, true) {
    for edit message in messages {
      message = Message { ..message, fluids: rebuilt(message.fluids) }
    }
  }

  receiver.unpack(messages[0])
  expect receiver.values == [105, 104, 0, 0, 103]

  receiver.unpack(messages[1])
  expect receiver.values == [105, 104, 102, 101, 103]
}

// Why the block's partition 1 refuses a message, which has to leave its vector as it was.
fn refusal(message: Message<Int>, size: Size = 5) -> Problem? {
  var values = List.filled(size, 7)
  block().local(1).unpack(message, edit values) catch problem {
    expect values == List.filled(size, 7)
    return problem
  }

  none
}

test "a message is refused if any part of it is wrong, or the vector is" {
  good = process_of(block(), 0).pack(1)
  expect refusal(good) is none
  expect refusal(good, 4) == :wrong_vector_size(4, 5)
  expect refusal(good, 6) == :wrong_vector_size(6, 5)

  misaddressed = process_of(block(), 2).pack(0)
  expect refusal(misaddressed) == :wrong_receiver(2, 0)
  expect refusal(Message { ..misaddressed, receiver: 1 }) is none
  for sender in [1, 3, -1, 1 << 32] {
    expect refusal(Message { ..good, sender }) == :not_a_neighbor(sender)
  }

  expect refusal(Message { ..good, values: [1] }) == :wrong_values_sent(0, 1, 2)
  expect refusal(Message { ..good, values: [1, 2, 3] }) == :wrong_values_sent(0, 3, 2)
  expect refusal(Message { ..good, fluids: [:water] }) == :wrong_cells_sent(0, 1, 2)
  expect refusal(Message { ..good, fluids: [:water, :water, :rock] }) == :wrong_cells_sent(0, 3, 2)
  expect refusal(Message { ..good, fluids: [:rock, :oil] }) == :different_fluids(0, 2)
  expect refusal(Message { ..good, fluids: [:water, :oil], values: [1, 2, 3] })
    == :different_fluids(0, 1)
}

test "a message with several faults is refused for the first" {
  var right = traded_row_processes().1, too_long = right.values + [0.0]
  var message = Message<F64> { sender: 1, receiver: 0, fluids: [], values: [] }
  expect right.local.unpack(message, edit too_long) fails :wrong_vector_size(6, 5)
  expect right.unpack(message) fails :wrong_receiver(1, 0)
  message.receiver = 1
  expect right.unpack(message) fails :not_a_neighbor(1)
  message.sender = 0
  expect right.unpack(message) fails :wrong_cells_sent(0, 0, 1)
  message.fluids = [:oil]
  expect right.unpack(message) fails :different_fluids(0, 1)
  message.fluids = [:oil_water]
  expect right.unpack(message) fails :wrong_values_sent(0, 0, 3)
}

test "neighbors that share only rock still trade messages" {
  message = pair().local(1).pack(0, [5])
  expect message == Message<Int> { sender: 1, receiver: 0, fluids: [:rock], values: [] }

  var values = [9]
  pair().local(0).unpack(message, edit values)
  expect values == [9]
}

test "a message is only packed for a neighbor, and a reused one survives a refusal" {
  local = pair().local(0)
  var message = process_of(block(), 2).pack(0)
  for other in [0, 2, 3, -1] {
    expect local.pack(other, [9]) fails :not_a_neighbor(other)
    expect local.pack_into(other, [9], edit message) fails :not_a_neighbor(other)
  }

  expect local.pack(1, List<Int>()) fails :wrong_vector_size(0, 1)
  expect local.pack_into(1, [9, 9], edit message) fails :wrong_vector_size(2, 1)
  expect message == process_of(block(), 2).pack(0)

  local.pack_into(1, [9], edit message)
  expect message == Message<Int> { sender: 0, receiver: 1, fluids: [:water], values: [9] }
}
