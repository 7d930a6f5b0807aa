// Lemmas about the links from one sender.

part of partitioning

// A partition copies from just the senders of its links.
internal proof fn links_bring_their_senders(
  partitioning: Partitioning,
  sender: Int,
  receiver: Int,
) {
  spec bounds = partitioning.link_bounds

  require 0 <= receiver < partitioning.sections.size and 0 <= sender < partitioning.sections.size

  claim partitioning.copies_from(receiver, sender)
    == any at in bounds[receiver]..bounds[receiver + 1] { partitioning.links[at].sender == sender }

  prove every at in partitioning.link_bounds[receiver]..partitioning.link_bounds[receiver + 1] {
    link = partitioning.links[at]
    partitioning.owns(link.sender, partitioning.cells[link.to])
  }

  copies = partitioning.sections[receiver].copies
  prove every slot in copies.start..copies.end {
    if partitioning.owns(sender, partitioning.cells[slot]) {
      any at in partitioning.link_bounds[receiver]..partitioning.link_bounds[receiver + 1] {
        partitioning.links[at].sender == sender
      }
    }
  } by {
    is_owned_or_linked(partitioning, receiver, slot)
  }
}

// A sender's cells are side by side among a receiver's copies.
internal proof fn sent_cells_are_together(
  partitioning: Partitioning,
  sender: Int,
  receiver: Int,
  slots: Span,
) {
  spec copies = partitioning.sections[receiver].copies

  require 0 <= receiver < partitioning.sections.size
  require copies.start <= slots.start and slots.end <= copies.end
  require every slot in copies.start..copies.end {
    slots.has(slot) == partitioning.owns(sender, partitioning.cells[slot])
  }

  claim partitioning.cells_sent(sender, receiver) == partitioning.cells[slots.start..slots.end]

  all = partitioning.sections[receiver].copies
  prove every end in all.start..=all.end {
    partitioning.cells[all.start..end].filter(cell => partitioning.owns(sender, cell))
      == partitioning.cells[min(slots.start, end)..min(slots.end, end)]
  }
}
