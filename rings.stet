// A circular grid whose rings hold different numbers of cells.

pub module

import ./turn

pub type Turn = turn.Turn
pub type FractionOverflow = turn.FractionOverflow
