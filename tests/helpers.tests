// What the tests in this folder need besides their models.

import cellpack { Fluids, LocalLayout, Message, Notice, UnknownMessage }
import tasks

pub const defaults: List<F64> = [200.0, 0.05, 0.01, 80.0, 0.0]

// What one process holds.
pub data Process<T: Plain> { local: LocalLayout, values: List<T> }

pub fn Process.pack(self, receiver: Int) -> Message<T> { @local.pack(receiver, @values) }

pub fn Process.unpack(edit self, message: Message<T>) { @local.unpack(message, edit @values) }

pub fn Process.pack_unknown(self, receiver: Int, unknown: Int) -> UnknownMessage<T> {
  @local.pack_unknown(receiver, unknown, @values)
}

pub fn Process.unpack_unknown(edit self, message: UnknownMessage<T>, unknown: Int) {
  @local.unpack_unknown(message, unknown, edit @values)
}

// Updates and remaps a process that has one neighbor.
pub fn update(edit process: Process<F64>, fluids: [Fluids], notice: Notice) {
  process.local.update(fluids, [notice]).apply(edit process.values, defaults)
}

// Does that to two neighbors, each with the other's notice.
pub fn update_both(
  edit left: Process<F64>,
  left_fluids: [Fluids],
  edit right: Process<F64>,
  right_fluids: [Fluids],
) {
  to_right = left.local.notice_for(right.local.partition(), left_fluids)
  to_left = right.local.notice_for(left.local.partition(), right_fluids)
  update(edit left, left_fluids, to_left)
  update(edit right, right_fluids, to_right)
}

pub fn blank_message<T: Plain>() -> Message<T> {
  Message { sender: 0, receiver: 0, fluids: [], values: [] }
}

pub fn blank_unknown_message<T: Plain>() -> UnknownMessage<T> {
  UnknownMessage { sender: 0, receiver: 0, unknown: 0, fluids: [], values: [] }
}

// Turns fluids into plain numbers and back, as a caller would to carry them. The rest of a message
// is numbers already.
pub fn rebuilt(fluids: [Fluids]) -> List<Fluids> {
  fluids.map(mix => u8(Int(mix))).map(code => Fluids.all[code])
}

// A refusal isn't a panic.
pub fn panics<R, E>(call: concurrent fn() -> R fails E) -> Bool {
  tasks.isolated(() => {
    _ = call() catch _ {}
  }) catch _ {
    return true
  }

  false
}
