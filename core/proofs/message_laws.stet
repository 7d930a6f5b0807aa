// Terms and lemmas about the two sides of a border.

part of layout

// Whether the records that one side sends have the same fluids as the other's copies of them.
spec fn have_same_fluids(sender: LocalLayout, receiver: LocalLayout) -> Bool {
  if not sender.neighbors().has(receiver.partition()) { return false }
  if not receiver.neighbors().has(sender.partition()) { return false }

  sent = sender.border(receiver.partition()).sent_places
  received = receiver.border(sender.partition()).received
  sender.fluids_in(sent) == receiver.fluids[received.start..received.end]
}

// What one side of a border sends is what the other side receives.
proof fn borders_match(whole: Layout, sender: LocalLayout, receiver: LocalLayout) {
  spec sent = sender.border(receiver.partition()).sent_places
  spec received = receiver.border(sender.partition()).received

  require whole.is_source_of(sender) and whole.is_source_of(receiver)
  require sender.neighbors().has(receiver.partition())
    and receiver.neighbors().has(sender.partition())

  claim sent.size == received.size()
  claim every place in received.start..received.end {
    original = sent[place - received.start]
    0 <= original < sender.owned_cells().size
      and sender.cells()[original] == receiver.cells()[place]
  }

  claim every place, cell in receiver.cells() {
    received.has(place) == whole.owns(sender.partition(), cell)
  }
}

proof fn fluids_match(whole: Layout, sender: LocalLayout, receiver: LocalLayout) {
  require whole.are_in_step(sender, receiver)
  claim have_same_fluids(sender, receiver)

  borders_match(whole, sender, receiver)
}

// A message's records are spaced as the receiver's copies are.
proof fn records_line_up(whole: Layout, sender: LocalLayout, receiver: LocalLayout) {
  spec sent = sender.border(receiver.partition()).sent_places
  spec received = receiver.border(sender.partition()).received
  spec starts = packed_starts(sender.schema, sender.fluids_in(sent))

  require whole.is_source_of(sender) and whole.is_source_of(receiver)
  require have_same_fluids(sender, receiver)

  claim every place in received.start..=received.end {
    receiver.starts[place] - receiver.starts[received.start] == starts[place - received.start]
  }

  keep_pace(receiver.starts, received.start, starts, 0, received.size())
}

// Records with the same fluids have the same unknowns. So a cargo is delivered if each of its
// values is as far into its copy as it was into the sender's record.
proof fn copying_delivers<T: Exact>(
  whole: Layout,
  cargo: Cargo,
  sender: LocalLayout,
  source: [T],
  receiver: LocalLayout,
  before: [T],
  after: [T],
) {
  spec sent = sender.border(receiver.partition()).sent_places
  spec received = receiver.border(sender.partition()).received

  require whole.is_source_of(sender) and whole.is_source_of(receiver)
  require have_same_fluids(sender, receiver)
  require source.size == sender.size()
    and before.size == receiver.size()
    and after.size == receiver.size()
  require every at, label in receiver.labels() {
    if received.has(label.record) and cargo.has(label.unknown) {
      original = sent[label.record - received.start]
      from = sender.starts[original] + at - receiver.starts[label.record]
      identical(after[at], source[from])
    } else {
      identical(after[at], before[at])
    }
  }

  claim whole.is_delivered(cargo, sender, source, receiver, before, after)

  borders_match(whole, sender, receiver)
  prove every at, label in receiver.labels() {
    if received.has(label.record) and cargo.has(label.unknown) {
      any from, value in source {
        sender.holds(from, receiver.cells()[label.record], label.unknown)
          and identical(after[at], value)
      }
    }
  } by {
    original = sent[label.record - received.start]
    from = sender.starts[original] + at - receiver.starts[label.record]
    prove sender.fluids[original] == receiver.fluids[label.record]
    prove sender.labels()[from].record == original
  }
}
