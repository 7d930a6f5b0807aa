// Packs a reservoir model's per-cell unknowns into one dense vector, and remaps that vector as oil,
// gas and water appear or vanish.

pub module

import ./core/fluids
import ./core/layout
import ./core/local_layout
import ./core/mesh
import ./core/problem
import ./core/ranges
import ./core/remap
import ./core/schema

// What the caller says about the model.
pub type Fluids = fluids.Fluids
pub type Mesh = mesh.Mesh
pub type Schema = schema.Schema

// Where the values are.
pub type Layout = layout.Layout
pub type LocalLayout = local_layout.LocalLayout
pub type Entry = layout.Entry
pub type Section = ranges.Section
pub type Span = ranges.Span

// How they move.
pub type Remap = remap.Remap
pub type Fill = remap.Fill
pub type Exchange = ranges.Exchange
pub type Run = ranges.Run
pub type Notice = local_layout.Notice
pub type Message<T: Plain> = local_layout.Message<T>
pub type UnknownMessage<T: Plain> = local_layout.UnknownMessage<T>

pub type Problem = problem.Problem

// These are only for claims, which use them to say what a trade has done.
pub type Cargo = layout.Cargo
pub type Selection = layout.Selection
