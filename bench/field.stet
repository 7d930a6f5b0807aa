// A made-up oil field for the simulation to run on. With a side of 500 it has 10 million cells.

import cellpack { Fluids, Mesh }
import random

const depth = 40
const columns_per_side = 16
const patch_side = 20

pub const partition_count = columns_per_side * columns_per_side

pub type Field {
  side: Size,
  pub readonly owners: List<u32>,
  pub readonly faults: List<(Int, Int)>,  // The connections that aren't the box's own.
  pub readonly fluids: List<Fluids>,
}

pub fn Field.new(side: Size) -> Field {
  var rng = random.new(1)
  top_owners = List.filled_by(side * side, cell => {
    across = ragged_column(cell % side, side, edit rng)
    u32(across + columns_per_side * ragged_column(cell / side, side, edit rng))
  })

  faults = List.filled_by(side * side / 5, _ => random_fault_connection(side, edit rng))
  fluids = List.filled_by(side * side * depth, cell => if rng.below(9) == 0 {
    Fluids.rock
  } else {
    fluids_at_depth(cell / (side * side))
  })

  Field { side, owners: top_owners.repeat(depth), faults, fluids }
}

fn ragged_column(coordinate: Int, side: Size, edit rng: random.Rng) -> Int {
  (coordinate + rng.below(3) - 1).clamp(0, side - 1) * columns_per_side / side
}

// Five faults run slantwise through the field, and each joins cells that are a few layers apart.
fn random_fault_connection(side: Size, edit rng: random.Rng) -> (Int, Int) {
  y = rng.below(side)
  x = (1 + rng.below(5)) * side / 7 + y / 8
  throw = 1 + rng.below(3)
  cell = x + side * (y + side * rng.below(depth - throw))
  (cell, cell + 1 + throw * side * side)
}

table fluids_at_depth(layer: Int) -> Fluids {
  7 or 15 or 23 or 31 => :rock
  0..=3               => :gas
  4..=27              => :oil
  28..=35             => :oil_water
  else                => :water
}

pub fn Field.mesh(self) -> Mesh {
  var mesh = Mesh.box(@side, @side, depth)
  for (a, b) in @faults { mesh.connect(a, b) }
  mesh
}

// Visits the cells that share a face with this one.
pub fn Field.each_neighbor(self, cell: u32, visit: fn(Int)) {
  (row, layer) = (u32(@side), u32(@side * @side))
  (x, y, z) = (cell % row, cell % layer / row, cell / layer)
  if x > 0 { visit(cell - 1) }
  if x + 1 < row { visit(cell + 1) }
  if y > 0 { visit(cell - row) }
  if y + 1 < row { visit(cell + row) }
  if z > 0 { visit(cell - layer) }
  if z + 1 < depth { visit(cell + layer) }
}

// Water sweeps along x and gas along y, each on a tilted front. About 1 cell in 200 changes.
pub fn Field.move_fronts(edit self, step: Int) {
  for z in 0..depth {
    for across in 0..@side {
      for moved in 2 * step..2 * step + 2 {
        water_x = (moved + z + across / 4) % @side
        edit flooded = @fluids[water_x + @side * (across + @side * z)]
        if flooded != :rock {
          flooded = Fluids.present(flooded.has_oil, flooded.has_gas, true)
        }

        gas_y = (moved + depth - z + across / 4) % @side
        edit gassed = @fluids[across + @side * (gas_y + @side * z)]
        if gassed != :rock {
          gassed = Fluids.present(gassed.has_oil, true, gassed.has_water)
        }
      }
    }
  }
}

// In patches, gas comes out of the oil or dissolves again. About 1 cell in 5 changes.
pub fn Field.cross_bubble_point(edit self) {
  var rng = random.new(2)
  for top in 0..depth by 4 {
    for front in 0..@side by patch_side {
      for left in 0..@side by patch_side {
        if rng.below(100) < 32 { @toggle_gas_in_patch(left, front, top) }
      }
    }
  }
}

fn Field.toggle_gas_in_patch(edit self, left: Int, front: Int, top: Int) {
  for z in top..top + 4 {
    for y in front..min(front + patch_side, @side) {
      row = @side * (y + @side * z)
      for edit each in @fluids[row + left..row + min(left + patch_side, @side)] {
        if each.has_oil {
          each = Fluids.present(true, not each.has_gas, each.has_water)
        }
      }
    }
  }
}
