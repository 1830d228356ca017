// Places and times on the field. Lengths are whole centimeters and times are whole seconds, so that
// every decision about a conflict is exact.

pub const meter = 100
pub const day = 86_400

// How clients write a length.
pub type Meters = Decimal(2)

// No coordinate is further from the origin. The proofs that nothing overflows start from this.
pub const reach = 10_000 * meter

pub type Coordinate = Int where -reach <= it <= reach
pub type Height = Int where 0 <= it <= reach

// East, north and up from the field's origin.
pub data Point { x: Coordinate, y: Coordinate, z: Height }

pub type Axis = x | y | z

pub fn Point.along(self, axis: Axis) -> Coordinate {
  match axis {
    :x => @x
    :y => @y
    :z => @z
  }
}

// This is 9999-01-01T00:00:00Z, so that a flight's landing still has a year of four digits.
pub const last_time = 253_370_764_800

// Seconds since 1970, in UTC.
pub type Time = Int where 0 <= it <= last_time
