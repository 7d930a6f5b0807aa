// Packs a reservoir model's per-cell unknowns into one dense vector, and remaps that vector as oil,
// gas and water appear or vanish.

pub module

import ./core/fluids
import ./core/schema

pub type Fluids = fluids.Fluids
pub type Schema = schema.Schema
