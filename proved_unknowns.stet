// The rules for processes that trade one unknown at a time.

part of proved

pub fn deliver_floats(
  model: Layout,
  sender: LocalLayout,
  source: [F64],
  receiver: LocalLayout,
  edit vector: [F64],
) fails Problem {
  deliver_unknown(model, sender, source, 0, 0, receiver, 0, edit vector)
}

pub fn deliver_bits(
  model: Layout,
  sender: LocalLayout,
  source: [u64],
  receiver: LocalLayout,
  edit vector: [u64],
) fails Problem {
  deliver_unknown(model, sender, source, 0, 0, receiver, 0, edit vector)
}

// Whoever a message was packed for, whichever unknown each side names, and whatever updates either
// has missed, it's either refused or puts each value on the cell and unknown that it came from.
fn deliver_unknown<T: Plain>(
  model: Layout,
  sender: LocalLayout,
  source: [T],
  addressee: Int,
  packed: Int,
  receiver: LocalLayout,
  named: Int,
  edit vector: [T],
) fails Problem {
  spec share_a_model = model.is_source_of(sender) and model.is_source_of(receiver)
  spec are_in_step = model.agrees_with(sender)
    and model.agrees_with(receiver)
    and addressee == receiver.partition()
    and packed == named
    and sender.neighbors().has(addressee)
    and receiver.neighbors().has(sender.partition())

  claim if succeeds and share_a_model {
    model.is_unknown_delivered(named, sender, source, receiver, old vector, vector)
  }

  claim if fails { identical(vector, old vector) }
  claim if are_in_step and source.size == sender.size() and vector.size == receiver.size() {
    succeeds
  }

  message = sender.pack_unknown(addressee, packed, source)
  prove if are_in_step { receiver.can_unpack_unknown(message, named) } by {
    unknown_is_accepted(model, sender, source, message, receiver)
  }

  receiver.unpack_unknown(message, named, edit vector)
  prove if share_a_model {
    model.is_unknown_delivered(named, sender, source, receiver, old vector, vector)
  } by {
    unknown_arrives_in_place(model, named, sender, source, message, receiver, old vector, vector)
  }
}
