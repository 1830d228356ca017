// A leg is a straight line that's flown at a steady speed. A hover is a leg that ends where it
// began.
import ./instants { ExactTime, Fraction, Instant }
import ./units { Axis, Point, day, reach }

pub type LegDuration = Int where 1 <= it <= day

pub data Leg { start: Int, duration: LegDuration, from: Point, to: Point }
  where 0 <= start <= units.last_time + 2 * day

pub fn Leg.end(self) -> Int { @start + @duration }

pub spec fn Leg.covers(self, second: Int) -> Bool { @start <= second <= @end() }

pub spec fn Leg.is_flown_at(self, instant: Instant) -> Bool {
  instant.is_between(@start, @start + @duration)
}

pub spec fn Leg.is_delayed_from(self, original: Leg, delay: Int) -> Bool {
  @start == original.start + delay and self == Leg { ..original, start: @start }
}

// Where the aircraft is along an axis. To keep it whole, it's multiplied by the leg's duration and
// the instant's rate.
pub spec fn Leg.scaled_position(self, axis: Axis, instant: Instant) -> Int {
  (from, to) = (@from.along(axis), @to.along(axis))
  from * @duration * instant.rate + (to - from) * instant.ticks_since(@start)
}

// A coordinate that is `offset` at first, and grows by `speed` each second.
pub data Motion { offset: Int, speed: Int }

// The coordinate of a motion that began at `start`, multiplied by the instant's rate.
pub spec fn Motion.scaled_value(self, start: Int, instant: Instant) -> Int {
  @offset * instant.rate + @speed * instant.ticks_since(start)
}

// The motion along an axis with time counted from `second`. It's multiplied by the leg's duration,
// which makes the speed a whole number.
pub fn Leg.motion(self, axis: Axis, second: Int) -> Motion {
  claim every instant: Instant {
    result.scaled_value(second, instant) == @scaled_position(axis, instant)
  }

  claim if @covers(second) { result.offset.abs() <= reach * @duration }
  claim result.speed.abs() <= 2 * reach

  speed = @to.along(axis) - @from.along(axis)
  Motion { offset: @from.along(axis) * @duration + speed * (second - @start), speed }
}

// Where the aircraft is at a time during the leg, to the nearest centimeter.
pub fn Leg.position_at(self, time: ExactTime) -> Point {
  Point { x: @coordinate_at(:x, time), y: @coordinate_at(:y, time), z: @coordinate_at(:z, time) }
}

fn Leg.coordinate_at(self, axis: Axis, time: ExactTime) -> Int {
  Motion { offset, speed } = @motion(axis, time.base)
  Fraction { numerator, denominator } = time.elapsed
  scaled = offset * denominator + speed * numerator
  Int(scaled.div_round(denominator * @duration, :half_even) else panic("the divisor is positive"))
}
