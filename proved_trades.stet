// The rules for processes that trade whole records, or one unknown at a time.

part of proved

// An unknown to trade, and every process's vector by then, whose copies earlier turns have changed.
pub data Turn<T: Plain> { unknown: Int, vectors: List<List<T>> }

pub fn trade_floats_both_ways(
  model: Layout,
  values: [F64],
  cluster: Cluster,
  vectors: [List<F64>],
  turns: [Turn<F64>],
  process: Process<F64>,
) -> (List<F64>, List<F64>) fails Problem {
  trade_both_ways(model, values, cluster, vectors, turns, process)
}

pub fn trade_bits_both_ways(
  model: Layout,
  values: [u64],
  cluster: Cluster,
  vectors: [List<u64>],
  turns: [Turn<u64>],
  process: Process<u64>,
) -> (List<u64>, List<u64>) fails Problem {
  trade_both_ways(model, values, cluster, vectors, turns, process)
}

// Trading each unknown in turn, in any order, gives the same vector as trading whole records.
fn trade_both_ways<T: Plain>(
  model: Layout,
  values: [T],
  cluster: Cluster,
  vectors: [List<T>],
  turns: [Turn<T>],
  process: Process<T>,
) -> (List<T>, List<T>) fails Problem {
  spec is_ready = cluster.is_of(model)
    and process.hears_each_neighbor_once()
    and model.is_mirrored(:own_cells, values, process.local, process.vector)
    and cluster.has_own_values(model, values, vectors)
    and (every turn in turns { cluster.has_own_values(model, values, turn.vectors) })
    and every unknown in 0..model.schema.unknown_count {
      any turn in turns { turn.unknown == unknown }
    }

  claim if is_ready { succeeds and identical(result.0, result.1) }

  var fresh = copy values, by_records = copy process, vector = copy process.vector
  refresh_process(model, edit fresh, cluster, vectors, edit by_records)
  prove if is_ready { model.is_mirrored(:own_cells, fresh, process.local, vector) } by {
    own_values_stay(model, values, fresh, process.local, vector)
  }

  for done, turn in turns {
    invariant if is_ready {
      model.is_mirrored(:own_cells, fresh, process.local, vector) and every at in 0..done {
        model.is_mirrored(:copies(:one_unknown(turns[at].unknown)), fresh, process.local, vector)
      }
    }

    cargo = Cargo.one_unknown(turn.unknown)
    trade(model, cargo, values, fresh, cluster, turn.vectors, process, edit vector)
  }

  prove if is_ready { model.is_mirrored(:everything, fresh, process.local, vector) } by {
    all_unknowns_are_traded(model, turns.map(turn => turn.unknown), fresh, process.local, vector)
  }

  (vector, by_records.vector)
}

// If every process has the whole layout's fluids and its own cells' values, then whatever their
// copies were, one that has traded whole records is equal to its refreshed section.
fn refresh_process<T: Plain>(
  model: Layout,
  edit values: [T],
  cluster: Cluster,
  vectors: [List<T>],
  edit process: Process<T>,
) fails Problem {
  spec is_ready = cluster.is_of(model)
    and (old process).hears_each_neighbor_once()
    and model.is_mirrored(:own_cells, old values, old process.local, old process.vector)
    and cluster.has_own_values(model, old values, vectors)

  claim if succeeds { model.is_refreshed(old values, values) }
  claim if is_ready {
    succeeds and model.is_mirrored(:everything, values, process.local, process.vector)
  }

  stale = copy values
  model.refresh_copies(edit values)
  prove if is_ready {
    model.is_mirrored(:own_cells, values, process.local, process.vector)
  } by {
    own_values_stay(model, stale, values, process.local, process.vector)
  }

  trade(model, :whole_records, stale, values, cluster, vectors, copy process, edit process.vector)
}

// On the same terms, a process that unpacks a cargo from each neighbor has the owners' values in
// its copies of that cargo, and no other value changes.
fn trade<T: Plain>(
  model: Layout,
  cargo: Cargo,
  stale: [T],
  fresh: [T],
  cluster: Cluster,
  vectors: [List<T>],
  process: Process<T>,
  edit vector: [T],
) fails Problem {
  spec is_ready = cluster.is_of(model)
    and process.hears_each_neighbor_once()
    and model.agrees_with(process.local)
    and vector.size == process.local.size()
    and cluster.has_own_values(model, stale, vectors)
    and model.is_refreshed(stale, fresh)

  claim if is_ready {
    succeeds and model.is_traded(:copies(cargo), fresh, process.local, old vector, vector)
  }

  receiver = process.local
  spec var heard = process.senders[..0]
  prove if is_ready {
    model.is_traded(:copies_from(heard, cargo), fresh, receiver, vector, vector)
  } by {
    is_its_section(model, receiver)
  }

  for done, sender in process.senders {
    invariant heard == process.senders[..done]

    // The cargo is set in the copies from each neighbor that it has heard from, and nowhere else.
    invariant if is_ready {
      model.is_traded(:copies_from(heard, cargo), fresh, receiver, old vector, vector)
    }

    spec before = vector
    (local, source, addressee) = (cluster.locals[sender], vectors[sender], receiver.partition())
    prove if is_ready { local.neighbors().has(addressee) } by {
      are_mutual(model, cluster, sender, receiver)
    }

    match cargo {
      :whole_records => deliver_records(model, local, source, addressee, receiver, edit vector)
      :one_unknown(unknown) => {
        deliver_unknown(model, local, source, addressee, unknown, receiver, unknown, edit vector)
      }
    }

    prove if is_ready {
      model.is_traded(:copies_from(heard + [sender], cargo), fresh, receiver, old vector, vector)
    } by {
      message_refreshes(
        model,
        cargo,
        stale,
        fresh,
        local,
        source,
        receiver,
        old vector,
        before,
        vector,
        heard,
      )
    }

    spec heard = heard + [sender]
  }

  prove if is_ready {
    model.is_traded(:copies(cargo), fresh, receiver, old vector, vector)
  } by {
    no_copy_is_left(model, cargo, fresh, receiver, old vector, vector, heard)
  }
}

// Whoever a message was packed for, and whatever updates either side has missed, it's either
// refused or puts each value on the cell and unknown that it came from.
fn deliver_records<T: Plain>(
  model: Layout,
  sender: LocalLayout,
  source: [T],
  addressee: Int,
  receiver: LocalLayout,
  edit vector: [T],
) fails Problem {
  spec share_a_model = model.is_source_of(sender) and model.is_source_of(receiver)
  spec are_in_step = model.are_in_step(sender, receiver) and addressee == receiver.partition()

  claim if succeeds and share_a_model {
    model.is_delivered(:whole_records, sender, source, receiver, old vector, vector)
  }

  claim if fails { identical(vector, old vector) }
  claim if are_in_step and source.size == sender.size() and vector.size == receiver.size() {
    succeeds
  }

  message = sender.pack(addressee, source)
  prove if are_in_step { receiver.can_unpack(message) } by {
    records_are_accepted(model, sender, source, message, receiver)
  }

  receiver.unpack(message, edit vector)
  prove if share_a_model {
    model.is_delivered(:whole_records, sender, source, receiver, old vector, vector)
  } by {
    records_arrive(model, sender, source, message, receiver, old vector, vector)
  }
}

// The same holds for one unknown, whichever each side names.
fn deliver_unknown<T: Plain>(
  model: Layout,
  sender: LocalLayout,
  source: [T],
  addressee: Int,
  packed: Int,
  receiver: LocalLayout,
  named: Int,
  edit vector: [T],
) fails Problem {
  spec share_a_model = model.is_source_of(sender) and model.is_source_of(receiver)
  spec are_in_step =
    model.are_in_step(sender, receiver) and addressee == receiver.partition() and packed == named

  claim if succeeds and share_a_model {
    model.is_delivered(:one_unknown(named), sender, source, receiver, old vector, vector)
  }

  claim if fails { identical(vector, old vector) }
  claim if are_in_step and source.size == sender.size() and vector.size == receiver.size() {
    succeeds
  }

  message = sender.pack_unknown(addressee, packed, source)
  prove if are_in_step { receiver.can_unpack_unknown(message, named) } by {
    unknown_is_accepted(model, sender, source, message, receiver)
  }

  receiver.unpack_unknown(message, named, edit vector)
  prove if share_a_model {
    model.is_delivered(:one_unknown(named), sender, source, receiver, old vector, vector)
  } by {
    unknown_arrives(model, named, sender, source, message, receiver, old vector, vector)
  }
}
