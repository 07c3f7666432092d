// Finds where a legend or an inset hides the least of a plot.

pub module

import ./src/geometry

pub type Coordinate = geometry.Coordinate
pub type Length = geometry.Length
pub type Point = geometry.Point
pub type Extent = geometry.Extent
pub type Rect = geometry.Rect
