// Why adding both drifts to the separation is enough, whichever way the aircraft drift.
part of separation

pub spec data Vector { x: Int, y: Int, z: Int }

spec fn Vector.plus(self, other: Vector) -> Vector {
  Vector { x: @x + other.x, y: @y + other.y, z: @z + other.z }
}

spec fn Vector.dot(self, other: Vector) -> Int { @x * other.x + @y * other.y + @z * other.z }

spec fn Vector.is_at_most(self, length: Int) -> Bool { @dot(self) <= length * length }
spec fn Vector.is_at_least(self, length: Int) -> Bool { @dot(self) >= length * length }

// **Drift.** If the planned positions are the required distance apart, and each aircraft strays by
// no more than its drift, then each still has the separation that it asked for. The vectors are in
// units of 1 / `scale` centimeters, so they can be as fine as you like.
pub proof fn drift_is_allowed_for(
  a: Flight,
  b: Flight,
  scale: Int,
  planned_gap: Vector,
  a_strays: Vector,
  b_strays: Vector,
) {
  require scale > 0, planned_gap.is_at_least(required_distance(a, b) * scale)
  require a_strays.is_at_most(a.plan.drift * scale), b_strays.is_at_most(b.plan.drift * scale)

  spec real_gap = planned_gap.plus(a_strays).plus(b_strays)
  claim real_gap.is_at_least(max(a.plan.separation, b.plan.separation) * scale)

  wanted = max(a.plan.separation, b.plan.separation) * scale
  triangle_inequality(planned_gap, a_strays, wanted + b.plan.drift * scale, a.plan.drift * scale)

  // Once the first aircraft has strayed, there's still room for the second to.
  triangle_inequality(planned_gap.plus(a_strays), b_strays, wanted, b.plan.drift * scale)
}

proof fn triangle_inequality(gap: Vector, stray: Vector, wanted: Int, drift: Int) {
  require wanted >= 0, drift >= 0, gap.is_at_least(wanted + drift), stray.is_at_most(drift)
  claim gap.plus(stray).is_at_least(wanted)

  rest = gap.plus(stray)
  if not rest.is_at_least(wanted) {
    cauchy_schwarz(rest, stray)
    root_keeps_order(-rest.dot(stray), wanted * drift)
  }
}

proof fn cauchy_schwarz(u: Vector, v: Vector) {
  claim u.dot(u) >= 0 and v.dot(v) >= 0
  claim u.dot(v) * u.dot(v) <= u.dot(u) * v.dot(v)

  cross = Vector { x: u.y * v.z - u.z * v.y, y: u.z * v.x - u.x * v.z, z: u.x * v.y - u.y * v.x }
  length_is_not_negative(cross)

  // This is Lagrange's identity.
  prove u.dot(u) * v.dot(v) == u.dot(v) * u.dot(v) + cross.dot(cross)
}

proof fn length_is_not_negative(v: Vector) { claim v.dot(v) >= 0 }

proof fn root_keeps_order(low: Int, high: Int) {
  require high >= 0, low * low <= high * high
  claim low <= high
}
