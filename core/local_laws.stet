// How a local layout relates to the whole one.

part of layout

// Whether a local layout was taken from this model, whatever updates either has had since.
pub spec fn Layout.is_source_of(self, local: LocalLayout) -> Bool {
  identical(local.schema, @schema) and local.subdomain.is_part_of(@partitioning.value)
}

// Whether its cells and copies also have the same fluids as they do here.
pub spec fn Layout.agrees_with(self, local: LocalLayout) -> Bool {
  @is_source_of(local)
    and every place, cell in local.subdomain.cells { @fluids.get(cell) == local.fluids[place] }
}

// Each of the receiver's copies of the sender's cells has the sender's value for the same cell and
// unknown, and every other position is as it was.
pub spec fn Layout.is_delivered<T: Exact>(
  self,
  sender: LocalLayout,
  source: [T],
  receiver: LocalLayout,
  before: [T],
  after: [T],
) -> Bool {
  before.size == receiver.size()
    and after.size == receiver.size()
    and every at, place in receiver.places() {
      cell = receiver.cells()[place.slot]
      if @owns(sender.partition(), cell) {
        any from, value in source {
          sender.holds(from, cell, place.unknown) and identical(after[at], value)
        }
      } else {
        identical(after[at], before[at])
      }
    }
}

// A local layout's vector is exactly its partition's section, counted from 0.
pub proof fn is_its_section(whole: Layout, local: LocalLayout) {
  spec partition = local.partition()
  spec section = whole.section(partition)
  spec origin = section.interior.start

  require whole.agrees_with(local)

  claim local.size() == section.copies.end - origin
  claim local.section().boundary.start == section.boundary.start - origin
    and local.section().copies.start == section.copies.start - origin
  claim local.interior_cells() == whole.interior_cells(partition)
    and local.boundary_cells() == whole.boundary_cells(partition)
    and local.copied_cells() == whole.copied_cells(partition)
  claim every at in 0..local.size() {
    every entry: Entry {
      whole.holds(origin + at, entry)
        == (entry.partition == partition and local.holds(at, entry.cell, entry.unknown))
    }
  }

  places_match(whole, local)
}

// An accepted message never puts a value on a different cell or unknown, even if one of the two has
// missed an update.
pub proof fn values_arrive_in_place<T: Plain>(
  whole: Layout,
  sender: LocalLayout,
  source: [T],
  message: Message<T>,
  receiver: LocalLayout,
  before: [T],
  after: [T],
) {
  require whole.is_source_of(sender) and whole.is_source_of(receiver)
  require sender.is_message_of(message, source)
  require receiver.can_unpack(message) and receiver.is_unpacked(message, before, after)
  claim whole.is_delivered(sender, source, receiver, before, after)

  sent = sender.border(message.receiver).sent_places
  received = receiver.border(message.sender).received
  starts = record_starts(sender.schema, sent.map(place => sender.fluids.get(place) else :rock))
  borders_match(whole, sender, receiver)
  keep_pace(receiver.starts, received.start, starts, 0, received.size())
  prove every at, place in receiver.places() {
    cell = receiver.cells()[place.slot]
    if whole.owns(sender.partition(), cell) {
      any from, value in source {
        sender.holds(from, cell, place.unknown) and identical(after[at], value)
      }
    } else {
      identical(after[at], before[at])
    }
  } by {
    if received.has(place.slot) {
      original = sent[place.slot - received.start]
      from = sender.starts[original] + at - receiver.starts[place.slot]
      prove sender.places()[from].slot == original
      prove sender.holds(from, receiver.cells()[place.slot], place.unknown)
      prove identical(after[at], source[from])
    }
  }
}

// A neighbor's message is accepted if neither has missed an update.
pub proof fn is_accepted<T: Plain>(
  whole: Layout,
  sender: LocalLayout,
  source: [T],
  message: Message<T>,
  receiver: LocalLayout,
) {
  require whole.agrees_with(sender) and whole.agrees_with(receiver)
  require sender.is_message_of(message, source) and message.receiver == receiver.partition()
  require receiver.neighbors().has(sender.partition())
  claim receiver.can_unpack(message)

  sent = sender.border(message.receiver).sent_places
  received = receiver.border(message.sender).received
  starts = record_starts(sender.schema, sent.map(place => sender.fluids.get(place) else :rock))
  borders_match(whole, sender, receiver)
  prove message.fluids == receiver.fluids[received.start..received.end]
  keep_pace(receiver.starts, received.start, starts, 0, received.size())
}
