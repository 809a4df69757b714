import ./paper { Spot }

// A position or a velocity, in the paper's units.
pub data Vector { x: F64 = 0.0, y: F64 = 0.0 }
pub Vector is vector

pub fn xy(x: F64, y: F64) -> Vector { Vector { x, y } }

pub fn Vector.at(spot: Spot) -> Vector { xy(F64(spot.x), F64(spot.y)) }

pub fn Vector.polar(length: F64, angle: F64) -> Vector { xy(angle.cos(), angle.sin()) * length }

pub fn Vector.length(self) -> F64 { (@x * @x + @y * @y).sqrt() }

// A vector of zero has no direction, and stays zero.
pub fn Vector.with_length(self, length: F64) -> Vector {
  now = @length()
  if now == 0.0 { self } else { self * (length / now) }
}

pub fn Vector.limited_to(self, length: F64) -> Vector { @with_length(min(@length(), length)) }

// The same vector after a quarter turn.
pub fn Vector.across(self) -> Vector { xy(-@y, @x) }

pub fn Vector.toward(self, other: Vector, share: F64) -> Vector { self + (other - self) * share }

pub fn Vector.nearest_spot(self) -> Spot {
  Spot {
    x: @x.round().to_int_clamped(0, paper.width),
    y: @y.round().to_int_clamped(0, paper.height),
  }
}
