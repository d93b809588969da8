import random

// Multiplies out the polynomial that has each of these roots and its conjugate.
fn with_pairs(pairs: [Complex]) -> List<F64> {
  var product: List<F64> = [1]
  for pair in pairs {
    var next = List.filled(product.size + 2, 0.0)
    for power, coefficient in product {
      next[power] += coefficient * (pair.re * pair.re + pair.im * pair.im)
      next[power + 1] -= coefficient * 2 * pair.re
      next[power + 2] += coefficient
    }

    product = next
  }

  product
}

test "finds roots whose sizes are far apart" {
  var rng = random.new(1)
  for _ in 0..2000 {
    var pairs = List<Complex>()
    for _ in 0..3 {
      pairs.push(Complex { re: rng.normal(), im: rng.normal() } * 10.0.powi(rng.between(-8, 8)))
    }

    found = roots(with_pairs(pairs))
    expect found.size == 6
    for pair in pairs {
      expect found.any(root => (root - pair).abs() <= pair.abs() * 1e-9)
    }
  }
}

test "a double root on the imaginary axis stays close to it" {
  found = roots(with_pairs([1.0, 1.0, 2.0].map(im => Complex { re: 0, im })))
  expect found.all(root => root.re.abs() < 2e-7)
}

test "finds real roots, and roots of zero" {
  real = roots([-6.0, 11, -6, 1]).sorted_by(root => root.re)
  for index, root in real {
    expect (root - Complex { re: F64(index + 1), im: 0 }).abs() < 1e-13
  }

  expect roots([0.0, 0, 0, 0, 0, 0, 1]).all(root => root.abs() < 1e-15)
  expect roots([0.0, 0, 4, 0, 1]).count(root => root.abs() < 1e-15) == 2
}
