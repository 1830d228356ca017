// What a flight has to keep clear of.
import ./closures { Closure }
import ./flights { Delay, Flight }
import ./names { FlightId, Name }
import ./separation

pub type Obstacle = flight(FlightId, Flight) | draft(Name, Flight) | closure(Name, Closure)

pub spec fn avoids(flight: Flight, delay: Delay, obstacle: Obstacle) -> Bool {
  match obstacle {
    :flight(_, other) | :draft(_, other) => separation.are_separated(flight, delay, other)
    :closure(_, closure) => closures.stays_out(flight, delay, closure)
  }
}

pub spec fn avoids_all(flight: Flight, delay: Delay, obstacles: [Obstacle]) -> Bool {
  every obstacle in obstacles { avoids(flight, delay, obstacle) }
}

pub fn Obstacle.blocks(self, flight: Flight, delay: Delay) -> Bool {
  claim result == not avoids(flight, delay, self)

  match self {
    :flight(_, other) | :draft(_, other) => separation.loss(flight, delay, other) is not none
    :closure(_, closure) => closures.entry(flight, delay, closure) is not none
  }
}
