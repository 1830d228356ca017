// Boxes of closed airspace.
import ./units { Point, Time }

// The box's faces are closed too, as are its first and last instants.
pub data Closure { from: Time, until: Time, low: Point, high: Point }
  where from < until and low.x < high.x and low.y < high.y and low.z < high.z
