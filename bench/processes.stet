// Runs the simulation's field with a local layout for each partition, one after another, and checks
// them against the whole layout. Its one argument is the number of cells along a side of the field.

import cellpack { Layout, LocalLayout, Message, Notice, UnknownMessage }
import ../black_oil
import ./field { Field }
import ./times { Times }

const step_count = 10
const defaults: List<F64> = [200.0, 0.05, 0.01, 80.0, 0.5]

data Process { local: LocalLayout, values: List<F64> }

fn main() -> u8 {
  if Env.args() is [argument] and argument.to_int() is some(side) and side >= 8 {
    run(side)
    return 0
  }

  Log.line("usage: processes CELLS_PER_SIDE, which is at least 8")
  2
}

fn run(side: Size) {
  var times = Times.new(), model = Field.new(side)
  var whole =
    Layout.new(model.mesh(), model.owners, field.partition_count, black_oil.schema(), model.fluids)
  var values = List.filled_by(whole.size(), at => F64(at))
  var processes = List.filled_by(field.partition_count, partition => Process {
    local: times.measure("local", () => whole.local(partition)),
    values: section_of(whole, partition, values),
  })

  for step in 1..=step_count {
    if step == step_count { model.cross_bubble_point() } else { model.move_fronts(step) }
    update_all(edit processes, model, edit times)
    var in_turn = copy processes
    exchange_all(edit processes, edit times)
    for unknown in 0..black_oil.unknown_count { trade_all(edit in_turn, unknown, edit times) }

    whole.update(model.fluids).apply(edit values, defaults)
    whole.refresh_copies(edit values)
    for partition, process in processes {
      if process.values != section_of(whole, partition, values) {
        panic("a process differs from its section")
      }

      if in_turn[partition].values != process.values {
        panic("trading each unknown differs from trading whole records")
      }
    }
  }

  Console.print("In all, for {processes.size} partitions and {step_count} steps:")
  times.print()
}

fn section_of(whole: Layout, partition: Int, values: [F64]) -> [F64] {
  span = whole.section(partition).whole()
  values[span.start..span.end]
}

fn update_all(edit processes: [Process], model: Field, edit times: Times) {
  lists = processes.map(process => process.local.owned_cells().map(cell => model.fluids[cell]))
  var inboxes = List.filled(processes.size, List<Notice>())
  times.measure("notice_for", () => {
    for sender, process in processes {
      for neighbor in process.local.neighbors() {
        inboxes[neighbor].push(process.local.notice_for(neighbor, lists[sender]))
      }
    }
  })

  for at, edit process in processes {
    remap = times.measure("update", () => process.local.update(lists[at], inboxes[at]))
    times.measure("apply", () => remap.apply(edit process.values, defaults))
  }
}

fn exchange_all(edit processes: [Process], edit times: Times) {
  var message = Message<F64> { sender: 0, receiver: 0, fluids: [], values: [] }
  for sender in 0..processes.size {
    for neighbor in copy processes[sender].local.neighbors() {
      times.measure("pack_into", () => {
        processes[sender].local.pack_into(neighbor, processes[sender].values, edit message)
      })

      edit receiver = processes[neighbor]
      times.measure("unpack", () => receiver.local.unpack(message, edit receiver.values))
    }
  }
}

fn trade_all(edit processes: [Process], unknown: Int, edit times: Times) {
  var message = UnknownMessage<F64> { sender: 0, receiver: 0, unknown, fluids: [], values: [] }
  for sender in 0..processes.size {
    for neighbor in copy processes[sender].local.neighbors() {
      times.measure("pack unknown {unknown}", () => {
        from = processes[sender]
        from.local.pack_unknown_into(neighbor, unknown, from.values, edit message)
      })

      edit receiver = processes[neighbor]
      times.measure("unpack unknown {unknown}", () => {
        receiver.local.unpack_unknown(message, unknown, edit receiver.values)
      })
    }
  }
}
