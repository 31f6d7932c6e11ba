// Moves sensitive places on a map by random distances that suit the local density.

pub module

import ./geometry/plane

pub type Coordinate = plane.Coordinate
pub type Point = plane.Point
