// Picks out the links between one partition and each of its neighbors.

part of partitioning

// The partitions that this one copies from, in rising order. Touching goes both ways, so they're
// also those that copy from it.
internal fn Partitioning.neighbors_of(self, partition: Size) -> List<Int> {
  require partition < @sections.size
  claim every j, later in result {
    0 <= later < @sections.size and every i in 0..j { result[i] < later }
  }

  claim every sender in 0..@sections.size {
    result.has(sender) == @copies_from(partition, sender)
  } by {
    links_bring_their_senders(self, sender, partition)
  }

  links = @links_into(partition)
  var neighbors = List<Int>()
  for at in links.start..links.end {
    invariant every j, later in neighbors {
      at > links.start
        and later <= @links[at - 1].sender
        and every i in 0..j { neighbors[i] < later }
    }

    invariant every sender: Int {
      neighbors.has(sender) == any done in links.start..at { @links[done].sender == sender }
    }

    sender = @links[at].sender
    if neighbors.last() != sender { neighbors.push(sender) }
  }

  neighbors
}

// Which of the links that fill a partition's copies come from one sender.
internal fn Partitioning.links_between(self, sender: Int, receiver: Size) -> Span {
  spec into = @links_into(receiver)

  require receiver < @sections.size
  claim into.start <= result.start and result.end <= into.end
  claim every at in into.start..into.end {
    (at < result.start) == (@links[at].sender < sender)
      and (at < result.end) == (@links[at].sender <= sender)
  }

  all = @links_into(receiver)
  links = @links[all.start..all.end]
  Span {
    start: all.start + links.partition_point(link => link.sender < sender),
    end: all.start + links.partition_point(link => link.sender <= sender),
  }
}

// The slots that those links fill.
internal fn Partitioning.slots_between(self, sender: Int, receiver: Size) -> Span {
  spec copies = @sections[receiver].copies

  require receiver < @sections.size, 0 <= sender < @sections.size
  claim copies.start <= result.start and result.end <= copies.end
  claim every slot in copies.start..copies.end {
    result.has(slot) == @owns(sender, @cells[slot])
  } by {
    is_owned_or_linked(self, receiver, slot)
  }

  claim every slot in result.start..result.end {
    @sections[sender].boundary.has(@home(@cells[slot]))
  } by {
    is_owned_or_linked(self, receiver, slot)
  }

  links = @links_between(sender, receiver)
  Span { start: @slot_after(receiver, links.start), end: @slot_after(receiver, links.end) }
}

// How far a partition's copies have been filled by the links before this one.
fn Partitioning.slot_after(self, receiver: Size, link: Size) -> Size {
  if link < @link_bounds[receiver + 1] { @links[link].to } else { @sections[receiver].copies.end }
}

// Whether a cell's home is among a partition's own slots.
internal spec fn Partitioning.owns(self, partition: Int, cell: Int) -> Bool {
  0 <= cell < @cell_count
    and @sections.get(partition) is some(section)
    and section.owns(@home(cell))
}

// Whether a partition copies any of another's cells, even if that's only rock.
internal spec fn Partitioning.copies_from(self, receiver: Int, sender: Int) -> Bool {
  @sections.get(receiver) is some(section)
    and any slot in section.copies.start..section.copies.end { @owns(sender, @cells[slot]) }
}

// The cells of one partition that another copies, in the order of those copies.
internal spec fn Partitioning.cells_sent(self, sender: Int, receiver: Int) -> List<u32> {
  opaque

  section = @sections.get(receiver) else return []
  @cells[section.copies.start..section.copies.end].filter(cell => @owns(sender, cell))
}
