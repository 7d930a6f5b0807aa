// The process for the first 1,000 cells of a row of water, for process.c to measure.

import cellpack { Fluids, Layout, LocalLayout, Mesh, Message, Notice, Problem, UnknownMessage }
import ../../black_oil

const own_count = 1000
const defaults: List<F64> = [200.0, 0.05, 0.01, 80.0, 0.0]

pub type Process { local: LocalLayout }

// The other cells go to partitions of `others_size` each. The whole layout is gone on return.
export fn Process.new(cell_count: Size, others_size: Size) -> Process fails Problem {
  owners = List.filled_by(cell_count, cell => {
    if cell < own_count { u32(0) } else { u32(1 + (cell - own_count) / others_size) }
  })

  water = List.filled(cell_count, Fluids.water)
  mesh = Mesh.box(cell_count, 1, 1)
  whole = Layout.new(mesh, owners, owners[cell_count - 1] + 1, black_oil.schema(), water)
  Process { local: whole.local(0) }
}

export fn Process.size(self) -> Size { @local.size() }

// Turns every cell from water to oil or back. The neighbor just echoes what it's sent.
export fn Process.step(edit self, edit values: List<F64>) fails Problem {
  fluids = List.filled(own_count, if @local.fluids[0] == :water { Fluids.oil } else { :water })
  notice = Notice { ..@local.notice_for(1, fluids), sender: 1, receiver: 0 }
  @local.update(fluids, [notice]).apply(edit values, defaults)
  @local.unpack(Message { ..@local.pack(1, values), sender: 1, receiver: 0 }, edit values)
}

// Trades pressure alone, with the same echo.
export fn Process.trade_pressure(self, edit values: List<F64>) fails Problem {
  sent = @local.pack_unknown(1, black_oil.pressure, values)
  echo = UnknownMessage { ..sent, sender: 1, receiver: 0 }
  @local.unpack_unknown(echo, black_oil.pressure, edit values)
}
