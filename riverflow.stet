// Compresses modeled river currents, so that the decoded flow never creates or loses water.

pub module

import ./flow/model

must only panic explicitly

pub const max_flow = model.max_flow

pub type Model = model.Model
pub type Terrain = model.Terrain
pub type Cell = model.Cell
pub type Corner = model.Corner
pub type Current = model.Current
pub type Refusal = model.Refusal
