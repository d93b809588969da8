// The complex roots of a polynomial, by Aberth's method.
import math { tau }

pub data Complex { re: F64, im: F64 }

Complex is vector

fn Complex.times(self, other: Complex) -> Complex {
  Complex { re: @re * other.re - @im * other.im, im: @re * other.im + @im * other.re }
}

fn Complex.inverse(self) -> Complex { Complex { re: @re, im: -@im } / (@re * @re + @im * @im) }

pub fn Complex.abs(self) -> F64 { (@re * @re + @im * @im).sqrt() }

const zero = Complex { re: 0, im: 0 }

// A root that's smaller than this is as good as zero, and isn't chased further.
const tiny = 1e-15

// Returns the derivative over the value at z, or none if the value is too small to tell from zero.
fn relative_slope(coefficients: [F64], z: Complex) -> Complex? {
  var value = zero, slope = zero, largest = 0.0
  for coefficient in reverse coefficients {
    slope = slope * z + value
    value = value * z + Complex { re: coefficient, im: 0 }
    largest = largest * (z.abs() + tiny) + coefficient.abs()
  }

  if value.abs() <= 4 * F64.epsilon() * largest { none } else { slope * value.inverse() }
}

// The constant term comes first, and the last coefficient can't be zero.
pub fn roots(coefficients: [F64]) -> List<Complex> {
  require coefficients.size >= 2

  degree = coefficients.size - 1
  var radius = tiny
  for power in 0..degree {
    ratio = (coefficients[power] / coefficients[degree]).abs()
    radius = max(radius, ratio.pow(1 / F64(degree - power)))
  }

  // The guesses are turned off the real axis, where they could never leave it.
  var guesses = List.filled_by(degree, index => {
    angle = 0.4 + tau * F64(index) / F64(degree)
    Complex { re: angle.cos(), im: angle.sin() } * radius
  })

  for _ in 0..1000 {
    var is_done = true
    for i in 0..degree {
      var pull = relative_slope(coefficients, guesses[i]) else continue
      for j in 0..degree {
        if j != i { pull -= (guesses[i] - guesses[j]).inverse() }
      }

      guesses[i] -= pull.inverse()
      is_done = false
    }

    if is_done { return guesses }
  }

  panic("Aberth's method converges")
}
