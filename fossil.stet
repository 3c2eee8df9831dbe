// A lossless coder for three-dimensional grids of labels, such as marked-up scans of tar pit
// blocks.

pub module

import ./grid

pub type Label = grid.Label
pub type Level = grid.Level
pub type Shape = grid.Shape
pub type Point = grid.Point
pub type Region = grid.Region
pub type Grid = grid.Grid
pub type WrongCellCount = grid.WrongCellCount
