// The paper that everything is painted on. Distances are in its own units, with y pointing down.
import json { Json }

pub const width = 4800
pub const height = 800

// Mud lands on the plain, which lies between the mountains and the river.
pub const plain_top = 265.0
pub const plain_bottom = 680.0
pub const river_top = 716.0

// A point on the paper. Since mud can only lie at a Spot, none is ever lost over an edge.
pub data Spot is Json { x: Int where 0 <= it <= width, y: Int where 0 <= it <= height }

pub fn Spot.squared_distance(self, other: Spot) -> Int {
  (@x - other.x) * (@x - other.x) + (@y - other.y) * (@y - other.y)
}

pub fn Spot.is_within(self, range: u16, other: Spot) -> Bool {
  @squared_distance(other) <= Int(range) * range
}
