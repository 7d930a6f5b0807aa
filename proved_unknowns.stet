// The rules for processes that trade one unknown at a time.

part of proved

// An unknown to trade, and every process's vector by then, whose copies earlier turns have changed.
pub data Turn<T: Plain> { unknown: Int, vectors: List<List<T>> }

pub fn trade_floats_both_ways(
  model: Layout,
  values: [F64],
  cluster: Cluster,
  vectors: [List<F64>],
  turns: [Turn<F64>],
  process: Process<F64>,
) -> (List<F64>, List<F64>) fails Problem {
  trade_both_ways(model, values, cluster, vectors, turns, process)
}

pub fn trade_bits_both_ways(
  model: Layout,
  values: [u64],
  cluster: Cluster,
  vectors: [List<u64>],
  turns: [Turn<u64>],
  process: Process<u64>,
) -> (List<u64>, List<u64>) fails Problem {
  trade_both_ways(model, values, cluster, vectors, turns, process)
}

// Trading each unknown in turn, in any order, gives the same vector as trading whole records.
fn trade_both_ways<T: Plain>(
  model: Layout,
  values: [T],
  cluster: Cluster,
  vectors: [List<T>],
  turns: [Turn<T>],
  process: Process<T>,
) -> (List<T>, List<T>) fails Problem {
  spec is_ready = cluster.is_of(model)
    and process.hears_each_neighbor_once()
    and model.is_mirrored_for([process.local.partition()], values, process.local, process.vector)
    and cluster.has_own_values(model, values, vectors)
    and (every turn in turns { cluster.has_own_values(model, values, turn.vectors) })
    and every unknown in 0..model.schema.unknown_count {
      any turn in turns { turn.unknown == unknown }
    }

  claim if is_ready { succeeds and identical(result.0, result.1) }

  var fresh = copy values, by_records = copy process, vector = copy process.vector
  refresh_process(model, edit fresh, cluster, vectors, edit by_records)
  spec unknowns = turns.map(turn => turn.unknown)
  prove if is_ready {
    model.is_mirrored_for([process.local.partition()], fresh, process.local, vector)
  } by {
    own_values_stay(model, values, fresh, process.local, vector)
  }

  for done, turn in turns {
    invariant if is_ready {
      model.is_mirrored_in(unknowns[..done], fresh, process.local, vector)
    }

    trade_unknown(model, values, fresh, cluster, turn, process, edit vector)
  }

  prove if is_ready { model.is_mirrored(fresh, process.local, vector) } by {
    all_unknowns_are_traded(model, unknowns, fresh, process.local, vector)
  }

  (vector, by_records.vector)
}

// If every process has the whole layout's fluids and its own cells' values, then one that unpacks
// an unknown from each neighbor has the owners' values in its copies of it, and no other changes.
fn trade_unknown<T: Plain>(
  model: Layout,
  stale: [T],
  fresh: [T],
  cluster: Cluster,
  turn: Turn<T>,
  process: Process<T>,
  edit vector: [T],
) fails Problem {
  spec is_ready = cluster.is_of(model)
    and process.hears_each_neighbor_once()
    and model.agrees_with(process.local)
    and vector.size == process.local.size()
    and cluster.has_own_values(model, stale, turn.vectors)
    and model.is_refreshed(stale, fresh)

  claim if is_ready {
    succeeds and model.is_traded(turn.unknown, fresh, process.local, old vector, vector)
  }

  (receiver, unknown) = (process.local, turn.unknown)
  spec var heard = process.senders[..0]
  prove if is_ready {
    model.is_traded_with(heard, unknown, fresh, receiver, vector, vector)
  } by {
    is_its_section(model, receiver)
  }

  for done, sender in process.senders {
    invariant heard == process.senders[..done]

    // The unknown is set in the copies from each neighbor that it has heard from, and nowhere else.
    invariant if is_ready {
      model.is_traded_with(heard, unknown, fresh, receiver, old vector, vector)
    }

    spec before = vector
    (local, source) = (cluster.locals[sender], turn.vectors[sender])
    prove if is_ready { local.neighbors().has(receiver.partition()) } by {
      are_mutual(model, cluster, sender, receiver)
    }

    deliver_unknown(
      model,
      local,
      source,
      receiver.partition(),
      unknown,
      receiver,
      unknown,
      edit vector,
    )
    prove if is_ready {
      model.is_traded_with(heard + [sender], unknown, fresh, receiver, old vector, vector)
    } by {
      unknown_refreshes(
        model,
        unknown,
        stale,
        fresh,
        local,
        source,
        receiver,
        old vector,
        before,
        vector,
        heard,
      )
    }

    spec heard = heard + [sender]
  }

  prove if is_ready {
    model.is_traded(unknown, fresh, receiver, old vector, vector)
  } by {
    no_copy_is_left(model, unknown, fresh, receiver, old vector, vector, heard)
  }
}

// Whoever a message was packed for, whichever unknown each side names, and whatever updates either
// has missed, it's either refused or puts each value on the cell and unknown that it came from.
fn deliver_unknown<T: Plain>(
  model: Layout,
  sender: LocalLayout,
  source: [T],
  addressee: Int,
  packed: Int,
  receiver: LocalLayout,
  named: Int,
  edit vector: [T],
) fails Problem {
  spec share_a_model = model.is_source_of(sender) and model.is_source_of(receiver)
  spec are_in_step =
    model.are_in_step(sender, receiver) and addressee == receiver.partition() and packed == named

  claim if succeeds and share_a_model {
    model.is_delivered(:one_unknown(named), sender, source, receiver, old vector, vector)
  }

  claim if fails { identical(vector, old vector) }
  claim if are_in_step and source.size == sender.size() and vector.size == receiver.size() {
    succeeds
  }

  message = sender.pack_unknown(addressee, packed, source)
  prove if are_in_step { receiver.can_unpack_unknown(message, named) } by {
    unknown_is_accepted(model, sender, source, message, receiver)
  }

  receiver.unpack_unknown(message, named, edit vector)
  prove if share_a_model {
    model.is_delivered(:one_unknown(named), sender, source, receiver, old vector, vector)
  } by {
    unknown_arrives(model, named, sender, source, message, receiver, old vector, vector)
  }
}
