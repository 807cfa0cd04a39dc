// Regions on a sphere, bounded by great-circle edges.

pub module

import ./geometry/direction

pub type Direction = direction.Direction
pub type DirectionError = direction.DirectionError
