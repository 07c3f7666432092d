// Finds where a legend or an inset hides the least of a plot.

pub module

import ./src/geometry
import ./src/layout
import ./src/mark

pub type Coordinate = geometry.Coordinate
pub type Length = geometry.Length
pub type Point = geometry.Point
pub type Extent = geometry.Extent
pub type Rect = geometry.Rect
pub type Shape = mark.Shape
pub type Importance = mark.Importance
pub type Mark = mark.Mark
pub type Legend = layout.Legend
pub type Contents = layout.Contents
