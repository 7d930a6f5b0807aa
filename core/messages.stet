// What local layouts send to their neighbors. The caller carries it between processes, so nothing
// in what arrives is taken on trust.

part of local_layout

// The new fluids of the sender's cells that the receiver copies, in the order of those copies.
pub data Notice { sender: Int, receiver: Int, fluids: List<Fluids> }

// The present fluids and values of the same cells.
pub data Message<T: Plain> { sender: Int, receiver: Int, fluids: List<Fluids>, values: List<T> }

// Tells a neighbor about an update. `fluids` is the list that `update` will be given.
pub fn LocalLayout.notice_for(self, neighbor: Int, fluids: [Fluids]) -> Notice fails Problem {
  claim succeeds == (@neighbors().has(neighbor) and fluids.size == @owned_cells().size)
  claim if succeeds {
    result.receiver == neighbor and @is_notice_of(result, fluids)
  }

  @check_own_fluids(fluids)
  border = @subdomain.borders[@subdomain.border_with(neighbor)]
  var notice = Notice { sender: @partition(), receiver: neighbor, fluids: [] }
  for done, run in border.sent {
    invariant notice.fluids.size == (border.sent.get(done)?.to else border.sent_places.size)
    invariant every at, mix in notice.fluids { fluids.get(border.sent_places[at]) == mix }

    notice.fluids.extend(fluids[run.from..run.from + run.size])
  }

  notice
}

// The fluids for every place, given those of the partition's own cells and its neighbors' notices.
fn LocalLayout.gather_fluids(self, own: [Fluids], notices: [Notice]) -> List<Fluids> fails Problem {
  claim succeeds == @can_update(own, notices)
  claim if succeeds { @are_gathered(result, own, notices) }

  @check_own_fluids(own)
  var fluids = copy @fluids, has_heard = List.filled(@neighbors().size, false)
  fluids[..own.size].copy_from(own)
  for done, notice in notices {
    invariant has_heard.size == @neighbors().size and every at, neighbor in @neighbors() {
      has_heard[at] == any i in 0..done { notices[i].sender == neighbor }
    }

    // The notices so far were all good, and their fluids are in place.
    invariant every j in 0..done {
      @expects(notices[j]) and every i in 0..j { notices[i].sender != notices[j].sender }
    }

    // No later notice writes over them, since borders don't overlap.
    invariant @are_gathered(fluids, own, notices[..done])

    border = @border_crossed(notice.sender, notice.receiver)
    if has_heard[border] { fail :repeated_notice(notice.sender) }

    places = @subdomain.borders[border].received
    check_cell_count(notice.sender, notice.fluids, places)
    fluids[places.start..places.end].copy_from(notice.fluids)
    has_heard[border] = true
  }

  if has_heard.find(false) is some(border) { fail :missing_notice(@neighbors()[border]) }

  fluids
}

// Gathers the values that a neighbor copies.
pub fn LocalLayout.pack<T: Plain>(self, neighbor: Int, values: [T]) -> Message<T> fails Problem {
  claim succeeds == (@neighbors().has(neighbor) and values.size == @size())
  claim if succeeds {
    result.receiver == neighbor and @is_message_of(result, values)
  }

  var message = Message<T> { sender: @partition(), receiver: neighbor, fluids: [], values: [] }
  @pack_into(neighbor, values, edit message)
  message
}

// Like `pack`, but replaces all that's in a message, and allocates nothing if its lists have room.
pub fn LocalLayout.pack_into<T: Plain>(self, neighbor: Int, values: [T], edit message: Message<T>)
    fails Problem {
  claim succeeds == (@neighbors().has(neighbor) and values.size == @size())
  claim if fails { identical(message, old message) }
  claim if succeeds {
    message.receiver == neighbor and @is_message_of(message, values)
  }

  @check_vector_size(values.size)
  border = @subdomain.borders[@subdomain.border_with(neighbor)]
  message.sender = @partition()
  message.receiver = neighbor
  message.fluids.clear()
  message.values.clear()
  for done, run in border.sent {
    invariant message.fluids.size == (border.sent.get(done)?.to else border.sent_places.size)
    invariant @has_records(message.fluids, message.values, border.sent_places, values)

    // The run ends within the layout, since its last place is one that the border sends.
    prove border.sent_places[run.to + run.size - 1] == run.from + run.size - 1
    proof packs_a_run(self, values, border.sent_places, run, message.fluids, message.values)
    places = run.source()
    message.fluids.extend(@fluids[places.start..places.end])
    message.values.extend(values[@starts[places.start]..@starts[places.end]])
  }
}

// Sets the copies of the sender's cells, and nothing else.
pub fn LocalLayout.unpack<T: Plain>(self, message: Message<T>, edit values: [T]) fails Problem {
  claim succeeds == (values.size == @size() and @can_unpack(message))
  claim if succeeds {
    @is_unpacked(message, old values, values)
  } else {
    identical(values, old values)
  }

  claim never allocates

  @check_vector_size(values.size)
  places = @subdomain.borders[@border_crossed(message.sender, message.receiver)].received
  @check_same_fluids(message.sender, message.fluids, places)

  edit copies = values[@starts[places.start]..@starts[places.end]]
  if message.values.size != copies.size {
    fail :wrong_values_sent(message.sender, message.values.size, copies.size)
  }

  copies.copy_from(message.values)
}

fn LocalLayout.check_vector_size(self, size: Size) fails Problem {
  if size != @size() { fail :wrong_vector_size(size, @size()) }
}

fn LocalLayout.check_own_fluids(self, fluids: [Fluids]) fails Problem {
  needed = @owned_cells().size
  if fluids.size != needed { fail :wrong_fluids_count(fluids.size, needed) }
}

// Which border something with this sender and receiver has come across.
fn LocalLayout.border_crossed(self, sender: Int, receiver: Int) -> Size fails Problem {
  if receiver != @partition() { fail :wrong_receiver(sender, receiver) }

  @subdomain.border_with(sender)
}

// Equal sizes aren't enough, since other fluids may have as many unknowns but different ones.
fn LocalLayout.check_same_fluids(self, sender: Int, fluids: [Fluids], places: Span) fails Problem {
  check_cell_count(sender, fluids, places)
  for at, mix in fluids {
    place = places.start + at
    if mix != @fluids[place] { fail :different_fluids(sender, @cells()[place]) }
  }
}

fn check_cell_count(sender: Int, fluids: [Fluids], places: Span) fails Problem {
  if fluids.size != places.size() { fail :wrong_cells_sent(sender, fluids.size, places.size()) }
}
