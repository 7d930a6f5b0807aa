// The rules for processes that each hold a local layout. They follow any one process, which hears
// from its neighbors in any order.

part of proved

// A model's mesh and owners, and a local layout for each of its partitions.
pub data Cluster { mesh: Mesh, owners: List<u32>, locals: List<LocalLayout> }

// `senders` lists its neighbors in the order that it hears from them.
pub data Process<T: Plain> { local: LocalLayout, vector: List<T>, senders: List<Int> }

// A process that starts with a copy of its section is ready for an update or a trade.
pub fn start_process(model: Layout, values: [u64], partition: Int) -> Process<u64> {
  require values.size == model.size()
  claim result.hears_each_neighbor_once()
  claim model.is_mirrored(:everything, values, result.local, result.vector)
    and model.is_mirrored(:own_cells, values, result.local, result.vector)

  local = model.local(partition)
  section = model.section(partition).whole()
  proof is_its_section(model, local)
  Process { senders: copy local.neighbors(), local, vector: values[section.start..section.end] }
}

pub fn step_float_process(
  edit model: Layout,
  edit values: List<F64>,
  cluster: Cluster,
  vectors: [List<F64>],
  edit process: Process<F64>,
  fluids: [Fluids],
  defaults: [F64],
) fails Problem {
  update_process(edit model, edit values, cluster, edit process, fluids, defaults)
  refresh_process(model, edit values, cluster, vectors, edit process)
}

pub fn step_bit_process(
  edit model: Layout,
  edit values: List<u64>,
  cluster: Cluster,
  vectors: [List<u64>],
  edit process: Process<u64>,
  fluids: [Fluids],
  defaults: [u64],
) fails Problem {
  update_process(edit model, edit values, cluster, edit process, fluids, defaults)
  refresh_process(model, edit values, cluster, vectors, edit process)
}

// A process that's equal to its section of the whole still is after both have been updated.
fn update_process<T: Plain>(
  edit model: Layout,
  edit values: List<T>,
  cluster: Cluster,
  edit process: Process<T>,
  fluids: [Fluids],
  defaults: [T],
) fails Problem {
  spec is_ready = cluster.is_of(old model)
    and (old process).hears_each_neighbor_once()
    and (old model).is_mirrored(:everything, old values, old process.local, old process.vector)
    and have_right_sizes(old model, fluids.size, old values.size, defaults.size)

  claim if is_ready {
    succeeds and model.is_mirrored(:everything, values, process.local, process.vector)
  }

  remap = model.update(fluids)
  remap.apply(edit values, defaults)

  var notices = List<Notice>()
  for sender in process.senders {
    invariant if is_ready {
      every at, notice in notices {
        notice.sender == process.senders[at]
          and process.local.expects(notice)
          and model.is_told_by(notice)
      }
    }

    notices.push(notice_from(model, cluster, sender, process.local))
  }

  own = own_fluids(model, process.local)
  local_remap = process.local.update(own, notices)
  local_remap.apply(edit process.vector, defaults)
  prove if is_ready {
    model.is_mirrored(:everything, values, process.local, process.vector)
  } by {
    updates_agree(model, process.local, own, notices)
    remaps_agree(
      old model,
      old values,
      remap,
      model,
      values,
      old process.local,
      old process.vector,
      local_remap,
      process.local,
      process.vector,
      defaults,
    )
  }
}

fn notice_from(model: Layout, cluster: Cluster, sender: Int, receiver: LocalLayout) -> Notice
    fails Problem {
  spec is_ready =
    cluster.is_of(model) and model.is_source_of(receiver) and receiver.neighbors().has(sender)

  claim if is_ready {
    succeeds and result.sender == sender and receiver.expects(result) and model.is_told_by(result)
  }

  local = cluster.locals[sender]
  prove if is_ready { local.neighbors().has(receiver.partition()) } by {
    are_mutual(model, cluster, sender, receiver)
  }

  own = own_fluids(model, local)
  notice = local.notice_for(receiver.partition(), own)
  prove if is_ready { model.is_told_by(notice) } by { notice_is_true(model, local, own, notice) }
  notice
}

fn own_fluids(model: Layout, local: LocalLayout) -> List<Fluids> {
  claim model.are_own_fluids(local, result)

  local.owned_cells().map(cell => model.fluids[cell])
}

proof fn are_mutual(model: Layout, cluster: Cluster, sender: Int, receiver: LocalLayout) {
  require cluster.is_of(model) and model.is_source_of(receiver) and receiver.neighbors().has(sender)
  claim cluster.locals[sender].neighbors().has(receiver.partition())

  neighbors_touch(model, cluster.mesh, cluster.owners, receiver, sender)
}

spec fn Cluster.is_of(self, model: Layout) -> Bool {
  model.follows(@mesh, @owners)
    and @owners.size == @mesh.cell_count
    and @locals.size == model.partition_count()
    and every partition, local in @locals {
      local.partition() == partition and model.is_source_of(local)
    }
}

// Whether each process has the whole layout's fluids, and the whole vector's values for its own
// cells.
spec fn Cluster.has_own_values<T: Exact>(
  self,
  model: Layout,
  values: [T],
  vectors: [List<T>],
) -> Bool {
  vectors.size == @locals.size and every partition, local in @locals {
    model.is_mirrored(:own_cells, values, local, vectors[partition])
  }
}

spec fn Process.hears_each_neighbor_once(self) -> Bool {
  (every neighbor in @local.neighbors() { @senders.has(neighbor) })
    and every j, sender in @senders {
      @local.neighbors().has(sender) and every i in 0..j { @senders[i] != sender }
    }
}
