// The lowest point of a parabola over an interval, in whole numbers. The squared distance between
// two aircraft that each fly a straight line is such a parabola in time.
import ./instants { Fraction }
import ./units { day }

// a·s² + 2b·s + c
pub data Parabola { a: i128, b: i128, c: i128 } where a >= 0

// The value at s = n / q, multiplied by q².
pub spec fn Parabola.scaled_value(self, n: Int, q: Int) -> Int {
  @a * n * n + 2 * @b * n * q + @c * q * q
}

// The coefficients are small enough to find the minimum over a day without overflow.
pub spec fn Parabola.has_headroom(self) -> Bool {
  @a < 1 << 80 and -(1 << 96) < @b < 1 << 96 and 0 <= @c < 1 << 112
}

// `value` is rounded down.
pub data Minimum { at: Fraction, value: i128 }

pub spec fn Parabola.has_minimum(self, span: Int, minimum: Minimum) -> Bool {
  (n, q) = (minimum.at.numerator, minimum.at.denominator)
  slope = @a * n + @b * q
  0 <= n <= span * q
    and (n == 0 or slope <= 0)
    and (n == span * q or slope >= 0)
    and minimum.value * q * q <= @scaled_value(n, q) < (minimum.value + 1) * q * q
}

// Finds the lowest value for s from 0 to `span`, and the first s that has it.
pub fn Parabola.minimum(self, span: Size) -> Minimum {
  proved require @has_headroom() and span <= day
  claim never panics
  claim @has_minimum(span, result)
  claim result.value <= @c

  // Only a flat curve is lowest at more than one s.
  claim if @a == 0 and @b == 0 { result.at.numerator == 0 }

  if @b >= 0 { return Minimum { at: Fraction.whole(0), value: @c } }

  if @a * span + @b <= 0 {
    value = @a * span * span + 2 * @b * span + @c
    return Minimum { at: Fraction.whole(span), value }
  }

  // The dip is b² / a, rounded up. The whole seconds of -b / a are taken out first, since `mul_div`
  // only promises an answer for a fraction of at most 1.
  (whole, rest) = (-@b / @a, -@b % @a)
  dip = -@b * whole + ((-@b).mul_div(rest, @a, :ceiling) else never)
  prove (dip - 1) * @a < @b * @b <= dip * @a
  Minimum { at: Fraction { numerator: -@b, denominator: @a }, value: @c - dip }
}

// No s = n / q in the interval has a lower value than the minimum.
pub proof fn nothing_is_lower(curve: Parabola, span: Int, minimum: Minimum, n: Int, q: Int) {
  require curve.has_minimum(span, minimum), q > 0, 0 <= n <= span * q
  claim minimum.value * q * q <= curve.scaled_value(n, q)

  (m, p) = (minimum.at.numerator, minimum.at.denominator)
  step = n * p - m * q
  slope = curve.a * m + curve.b * p
  prove step * slope >= 0
  prove curve.scaled_value(n, q) * p * p
    == curve.scaled_value(m, p) * q * q + 2 * (step * slope) * q + curve.a * (step * step)
  square_is_not_negative(step)
  mul_nonnegative(curve.a, step * step)
  prove minimum.value * p * p * (q * q) <= curve.scaled_value(m, p) * (q * q)
}

pub proof fn square_is_not_negative(n: Int) { claim n * n >= 0 }
