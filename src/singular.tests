import random
import vectors { vec3 }
import ./geometry { matrix_of }
import ./samples { is_near, random_rotation }

test "solves for the directions that are above the floor, and leaves the others alone" {
  var rng = random.new(each(0..20))
  smallest = each(2.0, 1e-6, 1e-12, 0.0)
  (before, after) = (random_rotation(edit rng), random_rotation(edit rng))
  matrix = matrix_of(v => after.rotate(before.rotate(v) * vec3(2.0, smallest, -3.0)))
  parts = Decomposition(matrix)
  expect parts.smallest_value().is_near(smallest, 1e-14)

  [a, b, c] = parts.solve(after.rotate(vec3(2.0, smallest, 6.0)), 1e-9)
  expected = vec3(1.0, if smallest > 1e-9 { 1.0 } else { 0.0 }, -2.0)
  expect is_near(before.rotate(a + b + c), expected, 1e-8)
}

test "a matrix of zeros has the answer zero" {
  expect Decomposition(matrix_of(_ => origin)).solve(x_axis, 0) == [origin; 3]
}
