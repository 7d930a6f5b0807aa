// What a message of either kind does, in terms of the whole model.

part of layout

// Which unknowns a message carries.
pub type Cargo = whole_records | one_unknown(Int)

spec fn Cargo.has(self, unknown: Int) -> Bool {
  match self {
    :whole_records => true
    :one_unknown(carried) => carried == unknown
  }
}

// In the receiver's copies of the sender's cells, each unknown of the cargo has the sender's value
// for the same cell and unknown. Every other position is as it was.
pub spec fn Layout.is_delivered<T: Exact>(
  self,
  cargo: Cargo,
  sender: LocalLayout,
  source: [T],
  receiver: LocalLayout,
  before: [T],
  after: [T],
) -> Bool {
  before.size == receiver.size()
    and after.size == receiver.size()
    and every at, label in receiver.labels() {
      cell = receiver.cells()[label.record]
      if @owns(sender.partition(), cell) and cargo.has(label.unknown) {
        any from, value in source {
          sender.holds(from, cell, label.unknown) and identical(after[at], value)
        }
      } else {
        identical(after[at], before[at])
      }
    }
}

// Whether two local layouts are neighbors, and both have the fluids that they do here.
pub spec fn Layout.are_in_step(self, sender: LocalLayout, receiver: LocalLayout) -> Bool {
  @agrees_with(sender)
    and @agrees_with(receiver)
    and sender.neighbors().has(receiver.partition())
    and receiver.neighbors().has(sender.partition())
}

// The two kinds of message lay out their values differently, so each has its own two laws. The
// first is that it's accepted if neither side has missed an update.
pub proof fn records_are_accepted<T: Plain>(
  whole: Layout,
  sender: LocalLayout,
  source: [T],
  message: Message<T>,
  receiver: LocalLayout,
) {
  require whole.are_in_step(sender, receiver)
  require sender.is_message_of(message, source) and message.receiver == receiver.partition()
  claim receiver.can_unpack(message)

  fluids_match(whole, sender, receiver)
  records_line_up(whole, sender, receiver)
}

pub proof fn unknown_is_accepted<T: Plain>(
  whole: Layout,
  sender: LocalLayout,
  source: [T],
  message: UnknownMessage<T>,
  receiver: LocalLayout,
) {
  require whole.are_in_step(sender, receiver)
  require sender.is_unknown_message_of(message, source) and message.receiver == receiver.partition()
  claim receiver.can_unpack_unknown(message, message.unknown)

  fluids_match(whole, sender, receiver)
}

// The second is that an accepted one never puts a value on a different cell or unknown, even if one
// side has missed an update.
pub proof fn records_arrive<T: Plain>(
  whole: Layout,
  sender: LocalLayout,
  source: [T],
  message: Message<T>,
  receiver: LocalLayout,
  before: [T],
  after: [T],
) {
  require whole.is_source_of(sender) and whole.is_source_of(receiver)
  require sender.is_message_of(message, source)
  require receiver.can_unpack(message) and receiver.is_unpacked(message, before, after)
  claim whole.is_delivered(:whole_records, sender, source, receiver, before, after)

  borders_match(whole, sender, receiver)
  records_line_up(whole, sender, receiver)
  copying_delivers(whole, :whole_records, sender, source, receiver, before, after)
}

pub proof fn unknown_arrives<T: Plain>(
  whole: Layout,
  unknown: Int,
  sender: LocalLayout,
  source: [T],
  message: UnknownMessage<T>,
  receiver: LocalLayout,
  before: [T],
  after: [T],
) {
  require whole.is_source_of(sender) and whole.is_source_of(receiver)
  require sender.is_unknown_message_of(message, source)
  require receiver.can_unpack_unknown(message, unknown)
    and receiver.is_unknown_unpacked(message, before, after)
  claim whole.is_delivered(:one_unknown(unknown), sender, source, receiver, before, after)

  borders_match(whole, sender, receiver)
  copying_delivers(whole, :one_unknown(unknown), sender, source, receiver, before, after)
}
