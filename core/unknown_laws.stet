// What a message of one unknown does, in terms of the whole model.

part of layout

// Each of the receiver's copies of the sender's cells has the sender's value for this unknown of
// the same cell, and every other position is as it was.
pub spec fn Layout.is_unknown_delivered<T: Exact>(
  self,
  unknown: Int,
  sender: LocalLayout,
  source: [T],
  receiver: LocalLayout,
  before: [T],
  after: [T],
) -> Bool {
  before.size == receiver.size()
    and after.size == receiver.size()
    and every at, label in receiver.labels() {
      cell = receiver.cells()[label.record]
      if @owns(sender.partition(), cell) and label.unknown == unknown {
        any from, value in source {
          sender.holds(from, cell, unknown) and identical(after[at], value)
        }
      } else {
        identical(after[at], before[at])
      }
    }
}

// Each copy of this unknown has the value that it has in `fresh`, a refreshed whole vector, and
// every other position is as it was.
pub spec fn Layout.is_traded<T: Exact>(
  self,
  unknown: Int,
  fresh: [T],
  local: LocalLayout,
  before: [T],
  after: [T],
) -> Bool {
  @lines_up(fresh.size, local, after.size)
    and before.size == after.size
    and every at, label in local.labels() {
      is_set = label.unknown == unknown and label.record >= local.owned_cells().size
      identical(after[at], if is_set { fresh[@origin(local) + at] } else { before[at] })
    }
}

// An accepted message never puts a value on a different cell or unknown, even if one of the two has
// missed an update.
pub proof fn unknown_arrives_in_place<T: Plain>(
  whole: Layout,
  unknown: Int,
  sender: LocalLayout,
  source: [T],
  message: UnknownMessage<T>,
  receiver: LocalLayout,
  before: [T],
  after: [T],
) {
  require whole.is_source_of(sender) and whole.is_source_of(receiver)
  require sender.is_unknown_message_of(message, source)
  require receiver.can_unpack_unknown(message, unknown)
    and receiver.is_unknown_unpacked(message, before, after)
  claim whole.is_unknown_delivered(unknown, sender, source, receiver, before, after)

  sent = sender.border(message.receiver).sent_places
  received = receiver.border(message.sender).received
  borders_match(whole, sender, receiver)
  prove every at, label in receiver.labels() {
    cell = receiver.cells()[label.record]
    if whole.owns(sender.partition(), cell) and label.unknown == unknown {
      any from, value in source {
        sender.holds(from, cell, unknown) and identical(after[at], value)
      }
    } else {
      identical(after[at], before[at])
    }
  } by {
    if received.has(label.record) and label.unknown == unknown {
      original = sent[label.record - received.start]
      from = sender.starts[original] + at - receiver.starts[label.record]
      prove sender.fluids[original] == receiver.fluids[label.record]
      prove sender.labels()[from].record == original
      prove sender.holds(from, receiver.cells()[label.record], unknown)
      prove identical(after[at], source[from])
    }
  }
}

// A neighbor's message is accepted if neither has missed an update, and both name the same unknown.
pub proof fn unknown_is_accepted<T: Plain>(
  whole: Layout,
  sender: LocalLayout,
  source: [T],
  message: UnknownMessage<T>,
  receiver: LocalLayout,
) {
  require whole.agrees_with(sender) and whole.agrees_with(receiver)
  require sender.is_unknown_message_of(message, source) and message.receiver == receiver.partition()
  require receiver.neighbors().has(sender.partition())
  claim receiver.can_unpack_unknown(message, message.unknown)

  received = receiver.border(message.sender).received
  borders_match(whole, sender, receiver)
  prove message.fluids == receiver.fluids[received.start..received.end]
}
