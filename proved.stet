// The rules that span several calls, in a caller's terms. A generic function is only proved for the
// types that the package gives it, so these are called for F64, and for u64, which tells NaNs
// apart.

part proved_processes, proved_trades

import ./cellpack { Fluids, Layout, LocalLayout, Mesh, Notice, Problem }
import ./core/layout {
  Cargo, all_unknowns_are_traded, is_its_section, message_refreshes, neighbors_touch,
  no_copy_is_left, notice_is_true, own_values_stay, records_are_accepted, records_arrive,
  remapping_loses_nothing, remaps_agree, unknown_arrives, unknown_is_accepted, updates_agree,
}

pub fn step_floats(edit model: Layout, fluids: [Fluids], edit values: List<F64>, defaults: [F64])
    fails Problem {
  remap_in_place(edit model, fluids, edit values, defaults)
  values = remap_into_another(edit model, fluids, values, defaults, 0.0)
  refresh(model, edit values)
}

pub fn step_bits(edit model: Layout, fluids: [Fluids], edit values: List<u64>, defaults: [u64])
    fails Problem {
  remap_in_place(edit model, fluids, edit values, defaults)
  values = remap_into_another(edit model, fluids, values, defaults, 0)
  refresh(model, edit values)
}

fn remap_in_place<T: Plain>(
  edit model: Layout,
  fluids: [Fluids],
  edit values: List<T>,
  defaults: [T],
) fails Problem {
  claim succeeds == have_right_sizes(old model, fluids.size, old values.size, defaults.size)
  claim if succeeds { model.is_remapped(values, old model, old values, defaults) }

  remap = model.update(fluids)
  remap.apply(edit values, defaults)
  proof remapping_loses_nothing(remap, old model, old values, model, values, defaults)
}

fn remap_into_another<T: Plain>(
  edit model: Layout,
  fluids: [Fluids],
  values: [T],
  defaults: [T],
  blank: T,
) -> List<T> fails Problem {
  claim succeeds == have_right_sizes(old model, fluids.size, values.size, defaults.size)
  claim if succeeds { model.is_remapped(result, old model, values, defaults) }

  remap = model.update(fluids)
  var target = List.filled(remap.new_size, blank)
  remap.apply_into(values, edit target, defaults)
  proof remapping_loses_nothing(remap, old model, values, model, target, defaults)
  target
}

fn refresh<T: Plain>(model: Layout, edit values: [T]) fails Problem {
  claim if succeeds { model.has_owners_values(values, old values) }

  model.refresh_copies(edit values)
}

spec fn have_right_sizes(model: Layout, fluids: Int, values: Int, defaults: Int) -> Bool {
  fluids == model.cell_count() and values == model.size() and defaults == model.schema.unknown_count
}
