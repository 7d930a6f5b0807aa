// Packs a reservoir model's per-cell unknowns into one dense vector, and remaps that vector as oil,
// gas and water appear or vanish.

pub module

import ./core/fluids
import ./core/mesh
import ./core/problem
import ./core/schema

pub type Fluids = fluids.Fluids
pub type Mesh = mesh.Mesh
pub type Problem = problem.Problem
pub type Schema = schema.Schema
