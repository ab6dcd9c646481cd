// A circular grid whose rings hold different numbers of cells.

pub module

import ./arc
import ./turn

pub type Turn = turn.Turn
pub type Arc = arc.Arc
pub type InvalidLength = arc.InvalidLength
pub type FractionOverflow = turn.FractionOverflow
