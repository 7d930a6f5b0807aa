// The rules for processes that each hold a local layout. They follow any one process, which hears
// from its neighbors in any order.

part of proved

// A model's mesh and owners, and a local layout for each of its partitions.
pub data Cluster { mesh: Mesh, owners: List<u32>, locals: List<LocalLayout> }

// `senders` lists its neighbors in the order that it hears from them.
pub data Process<T: Plain> { local: LocalLayout, vector: List<T>, senders: List<Int> }

// A process that starts with a copy of its section is ready for either of the steps below.
pub fn start_process(model: Layout, values: [u64], partition: Int) -> Process<u64> {
  require values.size == model.size()
  claim result.hears_each_neighbor_once()
  claim model.is_mirrored(values, result.local, result.vector)
    and model.is_mirrored_for([partition], values, result.local, result.vector)

  local = model.local(partition)
  section = model.section(partition).whole()
  proof is_its_section(model, local)
  Process { senders: copy local.neighbors(), local, vector: values[section.start..section.end] }
}

pub fn step_float_process(
  edit model: Layout,
  edit values: List<F64>,
  cluster: Cluster,
  vectors: [List<F64>],
  edit process: Process<F64>,
  fluids: [Fluids],
  defaults: [F64],
) fails Problem {
  update_process(edit model, edit values, cluster, edit process, fluids, defaults)
  refresh_process(model, edit values, cluster, vectors, edit process)
}

pub fn step_bit_process(
  edit model: Layout,
  edit values: List<u64>,
  cluster: Cluster,
  vectors: [List<u64>],
  edit process: Process<u64>,
  fluids: [Fluids],
  defaults: [u64],
) fails Problem {
  update_process(edit model, edit values, cluster, edit process, fluids, defaults)
  refresh_process(model, edit values, cluster, vectors, edit process)
}

// A process that's equal to its section of the whole still is after both have been updated.
fn update_process<T: Plain>(
  edit model: Layout,
  edit values: List<T>,
  cluster: Cluster,
  edit process: Process<T>,
  fluids: [Fluids],
  defaults: [T],
) fails Problem {
  spec is_ready = cluster.is_of(old model)
    and (old process).hears_each_neighbor_once()
    and (old model).is_mirrored(old values, old process.local, old process.vector)
    and have_right_sizes(old model, fluids.size, old values.size, defaults.size)

  claim if is_ready {
    succeeds and model.is_mirrored(values, process.local, process.vector)
  }

  remap = model.update(fluids)
  remap.apply(edit values, defaults)
  prove if is_ready { cluster.is_of(model) }

  var notices = List<Notice>()
  for done, sender in process.senders {
    invariant notices.size == done
    invariant if is_ready {
      every at, notice in notices {
        notice.sender == process.senders[at]
          and process.local.expects(notice)
          and model.is_told_by(notice)
      }
    }

    notices.push(notice_from(model, cluster, sender, process.local))
  }

  own = own_fluids(model, process.local)
  local_remap = process.local.update(own, notices)
  local_remap.apply(edit process.vector, defaults)
  prove if is_ready { model.is_mirrored(values, process.local, process.vector) } by {
    updates_agree(model, process.local, own, notices)
    remaps_agree(
      old model,
      old values,
      remap,
      model,
      values,
      old process.local,
      old process.vector,
      local_remap,
      process.local,
      process.vector,
      defaults,
    )
  }
}

fn notice_from(model: Layout, cluster: Cluster, sender: Int, receiver: LocalLayout) -> Notice
    fails Problem {
  spec is_ready =
    cluster.is_of(model) and model.is_source_of(receiver) and receiver.neighbors().has(sender)

  claim if is_ready {
    succeeds and result.sender == sender and receiver.expects(result) and model.is_told_by(result)
  }

  local = cluster.locals[sender]
  prove if is_ready { local.neighbors().has(receiver.partition()) } by {
    are_mutual(model, cluster, sender, receiver)
  }

  own = own_fluids(model, local)
  notice = local.notice_for(receiver.partition(), own)
  prove if is_ready { model.is_told_by(notice) } by { notice_is_true(model, local, own, notice) }
  notice
}

fn own_fluids(model: Layout, local: LocalLayout) -> List<Fluids> {
  claim model.are_own_fluids(local, result)

  local.owned_cells().map(cell => model.fluids[cell])
}

// If every process has the whole layout's fluids and its own cells' values, then whatever their
// copies were, one that has unpacked each neighbor's message is equal to its refreshed section.
fn refresh_process<T: Plain>(
  model: Layout,
  edit values: [T],
  cluster: Cluster,
  vectors: [List<T>],
  edit process: Process<T>,
) fails Problem {
  spec is_ready = cluster.is_of(model)
    and (old process).hears_each_neighbor_once()
    and model.is_mirrored_for(
      [old process.local.partition()],
      old values,
      old process.local,
      old process.vector,
    )
    and cluster.has_own_values(model, old values, vectors)

  claim if succeeds { model.is_refreshed(old values, values) }
  claim if is_ready {
    succeeds and model.is_mirrored(values, process.local, process.vector)
  }

  model.refresh_copies(edit values)
  spec var heard = [process.local.partition()] + process.senders[..0]
  prove if is_ready {
    model.is_mirrored_for(heard, values, process.local, process.vector)
  } by {
    own_values_stay(model, old values, values, process.local, process.vector)
  }

  for done, sender in process.senders {
    invariant heard.has(process.local.partition())
      and every at in 0..done { heard.has(process.senders[at]) }

    // Its own values are right, and so are those of each neighbor that it has heard from.
    invariant if is_ready {
      model.is_mirrored_for(heard, values, process.local, process.vector)
    }

    spec before = process.vector
    local = cluster.locals[sender]
    prove if is_ready { local.neighbors().has(process.local.partition()) } by {
      are_mutual(model, cluster, sender, process.local)
    }

    deliver(
      model,
      local,
      vectors[sender],
      process.local.partition(),
      process.local,
      edit process.vector,
    )
    prove if is_ready {
      model.is_mirrored_for(heard + [sender], values, process.local, process.vector)
    } by {
      message_refreshes(
        model,
        old values,
        values,
        local,
        vectors[sender],
        process.local,
        before,
        process.vector,
        heard,
      )
    }

    spec heard = heard + [sender]
  }

  prove if is_ready { model.is_mirrored(values, process.local, process.vector) } by {
    nothing_is_left(model, values, process.local, process.vector, heard)
  }
}

// Whoever a message was packed for, and whatever updates either side has missed, it's either
// refused or puts each value on the cell and unknown that it came from.
fn deliver<T: Plain>(
  model: Layout,
  sender: LocalLayout,
  source: [T],
  addressee: Int,
  receiver: LocalLayout,
  edit vector: [T],
) fails Problem {
  spec share_a_model = model.is_source_of(sender) and model.is_source_of(receiver)
  spec are_in_step = model.are_in_step(sender, receiver) and addressee == receiver.partition()

  claim if succeeds and share_a_model {
    model.is_delivered(:whole_records, sender, source, receiver, old vector, vector)
  }

  claim if fails { identical(vector, old vector) }
  claim if are_in_step and source.size == sender.size() and vector.size == receiver.size() {
    succeeds
  }

  message = sender.pack(addressee, source)
  prove if are_in_step { receiver.can_unpack(message) } by {
    records_are_accepted(model, sender, source, message, receiver)
  }

  receiver.unpack(message, edit vector)
  prove if share_a_model {
    model.is_delivered(:whole_records, sender, source, receiver, old vector, vector)
  } by {
    records_arrive(model, sender, source, message, receiver, old vector, vector)
  }
}

proof fn are_mutual(model: Layout, cluster: Cluster, sender: Int, receiver: LocalLayout) {
  require cluster.is_of(model) and model.is_source_of(receiver) and receiver.neighbors().has(sender)
  claim cluster.locals[sender].neighbors().has(receiver.partition())

  neighbors_touch(model, cluster.mesh, cluster.owners, receiver, sender)
}

spec fn Cluster.is_of(self, model: Layout) -> Bool {
  model.follows(@mesh, @owners)
    and @owners.size == @mesh.cell_count
    and @locals.size == model.partition_count()
    and every partition, local in @locals {
      local.partition() == partition and model.is_source_of(local)
    }
}

// Whether each process has the whole layout's fluids, and the whole vector's values for its own
// cells.
spec fn Cluster.has_own_values<T: Exact>(
  self,
  model: Layout,
  values: [T],
  vectors: [List<T>],
) -> Bool {
  vectors.size == @locals.size and every partition, local in @locals {
    model.is_mirrored_for([partition], values, local, vectors[partition])
  }
}

spec fn Process.hears_each_neighbor_once(self) -> Bool {
  (every neighbor in @local.neighbors() { @senders.has(neighbor) })
    and every j, sender in @senders {
      @local.neighbors().has(sender) and every i in 0..j { @senders[i] != sender }
    }
}
