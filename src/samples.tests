// Builds the values that tests share. Lengths are in meters.
import ./closures { Closure }
import ./flights { Flight, Plan, Waypoint }
import ./series { Draft, Series }
import ./units { Point, meter }

pub fn point(x: Int, y: Int, z: Int) -> Point { Point { x: x * meter, y: y * meter, z: z * meter } }

// Each waypoint is (seconds, x, y, z).
pub fn flight(
  departs: Int,
  path: [(Int, Int, Int, Int)],
  separation: Int = 10,
  drift: Int = 0,
) -> Flight {
  waypoints = path.map(((at, x, y, z)) => Waypoint { at, point: point(x, y, z) })
  Flight {
    departs,
    plan: Frozen.of(Plan { separation: separation * meter, drift: drift * meter, waypoints }),
  }
}

pub fn hover(departs: Int, seconds: Int, x: Int, separation: Int = 10, drift: Int = 0) -> Flight {
  flight(departs, [(0, x, 0, 30), (seconds, x, 0, 30)], separation, drift)
}

// Names the flights test-0, test-1 and so on.
pub fn series_of(drafted: [Flight]) -> Series {
  var series = Series()
  for index, each_flight in drafted {
    series.add(Draft { name: "test-{index}", flight: each_flight })
  }

  series
}

// A box that a `hover` is in if its x is from 40 to 60.
pub fn crane(from: Int, until: Int) -> Closure {
  Closure { from, until, low: point(40, -10, 0), high: point(60, 10, 80) }
}

pub type Digit = Int where 0 <= it <= 9
pub data Hop { pause: Digit, x: Digit, y: Digit, z: Digit }

// A flight for tests to generate, in so little space and time that two often meet.
pub data SmallFlight {
  start: Hop,
  first: Hop,
  second: Hop?,
  third: Hop?,
  is_wide: Bool,
  drifts: Bool,
}

pub fn SmallFlight.flight(self) -> Flight {
  var path: List<(Int, Int, Int, Int)> = [(0, @start.x, @start.y, @start.z)], at = 0
  for next in [some(@first), @second, @third] {
    hop = next else continue
    at += hop.pause + 1
    path.push((at, hop.x, hop.y, hop.z))
  }

  flight(@start.pause, path, if @is_wide { 3 } else { 1 }, if @drifts { 1 } else { 0 })
}

pub data SmallClosure { corner: Hop, size: Hop }

pub fn SmallClosure.closure(self) -> Closure {
  Closure {
    from: @corner.pause,
    until: @corner.pause + @size.pause + 1,
    low: point(@corner.x, @corner.y, @corner.z),
    high: point(@corner.x + @size.x + 1, @corner.y + @size.y + 1, @corner.z + @size.z + 1),
  }
}

// A plain model of where a flight is, in centimeters, which shares nothing with the program.
pub fn sampled_position(flown: Flight, seconds: F64) -> [F64; 3]? {
  path = flown.plan.waypoints
  for i in 1..path.size {
    (from, to) = (path[i - 1], path[i])
    share = (seconds - F64(flown.departs + from.at)) / F64(to.at - from.at)
    if 0.0 <= share <= 1.0 {
      return [
        F64(from.point.x) + F64(to.point.x - from.point.x) * share,
        F64(from.point.y) + F64(to.point.y - from.point.y) * share,
        F64(from.point.z) + F64(to.point.z - from.point.z) * share,
      ]
    }
  }

  none
}
