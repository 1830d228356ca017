// What a flight has to keep clear of.
import ./closures { Closure }
import ./flights { Delay, Flight }
import ./names { FlightId, Name }
import ./separation

pub type Obstacle = flight(FlightId, Flight) | draft(Name, Flight) | closure(Name, Closure)

pub spec fn avoids(flight: Flight, delay: Delay, obstacle: Obstacle) -> Bool {
  match obstacle {
    :flight(_, other) | :draft(_, other) => separation.are_separated(flight, delay, other)
    :closure(_, closure) => closures.stays_out(flight, delay, closure)
  }
}

pub spec fn avoids_all(flight: Flight, delay: Delay, obstacles: [Obstacle]) -> Bool {
  every obstacle in obstacles { avoids(flight, delay, obstacle) }
}

pub fn Obstacle.blocks(self, flight: Flight, delay: Delay) -> Bool {
  claim result == not avoids(flight, delay, self)
  claim never panics

  @first_blocked_leg(flight, delay) is not none
}

pub fn Obstacle.first_blocked_leg(self, flight: Flight, delay: Delay) -> Size? {
  claim (result is none) == avoids(flight, delay, self)

  shares_time = match self {
    :flight(_, other) | :draft(_, other) => separation.share_time(flight, delay, other)
    :closure(_, closure) => closures.share_time(flight, delay, closure)
  }

  if not shares_time { return none }
  for index in 0..flight.leg_count() {
    if @blocks_leg(flight, index, delay) { return index }
  }

  none
}

pub fn Obstacle.blocks_leg(self, flight: Flight, index: Size, delay: Delay) -> Bool {
  require index < flight.leg_count()
  claim if result { not avoids(flight, delay, self) }

  match self {
    :flight(_, other) | :draft(_, other) => separation.is_lost_on_leg(flight, index, delay, other)
    :closure(_, closure) =>
      closures.leg_entry(flight.leg(index, delay), flight.plan.drift, closure) is not none
  }
}
