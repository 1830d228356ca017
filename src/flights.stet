// A flight: when it departs, the timed path that it follows, and the room that it needs.
import ./instants { ExactTime }
import ./legs { Leg }
import ./units { Point, Time, day, meter }

pub const max_waypoints = 200

pub type Separation = Int where meter <= it <= 1_000 * meter
pub type Drift = Int where 0 <= it <= 1_000 * meter

// Seconds since the flight's departure.
pub type Elapsed = Int where 0 <= it <= day

// Seconds by which a departure is put back.
pub type Delay = Int where 0 <= it <= day

pub data Waypoint { at: Elapsed, point: Point }

// The aircraft may be anywhere within `drift` of where the waypoints put it.
pub data Plan { separation: Separation, drift: Drift, waypoints: List<Waypoint> }
  where 2 <= waypoints.size <= max_waypoints
    and waypoints[0].at == 0
    and every i in 1..waypoints.size { waypoints[i - 1].at < waypoints[i].at }

// The plan is shared, so that a snapshot of the field doesn't copy every path.
pub data Flight { departs: Time, plan: Frozen<Plan> }

pub fn Flight.leg_count(self) -> Size { @plan.waypoints.size - 1 }

pub fn Flight.lands(self) -> Int { @departs + @plan.waypoints[@leg_count()].at }

pub spec fn Flight.is_delayed_from(self, original: Flight, delay: Delay) -> Bool {
  @plan == original.plan and @departs == original.departs + delay
}

// The leg that leaves a waypoint, if the flight departs `delay` seconds late.
pub fn Flight.leg(self, index: Size, delay: Delay = 0) -> Leg {
  require index < @leg_count()

  (from, to) = (@plan.waypoints[index], @plan.waypoints[index + 1])
  Leg {
    start: @departs + delay + from.at,
    duration: to.at - from.at,
    from: from.point,
    to: to.point,
  }
}

// Where the aircraft is at a time during the flight.
pub fn Flight.position_at(self, time: ExactTime) -> Point {
  elapsed = time.ms() / 1000 - @departs
  begun = @plan.waypoints[..@leg_count()].partition_point(waypoint => waypoint.at <= elapsed)
  @leg(begun - 1).position_at(time)
}

pub proof fn waypoints_are_in_order(plan: Plan) {
  claim every later in 0..plan.waypoints.size {
    every earlier in 0..later { plan.waypoints[earlier].at < plan.waypoints[later].at }
  }
}
