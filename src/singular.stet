// The singular value decomposition of a 3 by 3 matrix, to solve equations that may be singular.
import ./geometry { Matrix, Vector, origin, x_axis, y_axis, z_axis }

// The matrix takes each input to its output. The inputs are unit vectors at right angles, and the
// outputs are at right angles too, so their lengths are the singular values.
pub type Decomposition { inputs: [Vector; 3], outputs: [Vector; 3] }

// This is the one-sided Jacobi method, which usually takes three or four sweeps.
pub fn Decomposition.new(matrix: Matrix) -> Decomposition {
  var inputs = [x_axis, y_axis, z_axis], outputs = [matrix.x, matrix.y, matrix.z]
  for _ in 0..12 {
    var is_done = true
    for i in 0..3 {
      j = (i + 1) % 3
      (a, b) = (outputs[i], outputs[j])
      if a.dot(b).abs() <= 1e-15 * a.length() * b.length() { continue }

      is_done = false
      ratio = (b.length_squared() - a.length_squared()) / (2 * a.dot(b))
      tangent = (1 / (ratio.abs() + ratio.hypot(1))).copysign(ratio)
      turn_pair(edit inputs, i, j, tangent)
      turn_pair(edit outputs, i, j, tangent)
    }

    if is_done { break }
  }

  Decomposition { inputs, outputs }
}

fn turn_pair(edit columns: [Vector; 3], i: Int, j: Int, tangent: F64) {
  cosine = 1 / (1 + tangent * tangent).sqrt()
  (a, b) = (columns[i], columns[j])
  columns[i] = (a - b * tangent) * cosine
  columns[j] = (b + a * tangent) * cosine
}

pub fn Decomposition.smallest_value(self) -> F64 {
  min(@outputs[0].length(), min(@outputs[1].length(), @outputs[2].length()))
}

// Returns the unit vector that the matrix shrinks the most.
pub fn Decomposition.weakest_input(self) -> Vector {
  @inputs[@outputs.find_min_by(output => output.length()) else panic("there are three")]
}

// Returns the part of `vector` that lies along inputs whose singular values are over `floor`.
pub fn Decomposition.strong_part(self, vector: Vector, floor: F64) -> Vector {
  var part = origin
  for i, input in @inputs {
    if @outputs[i].length() > floor { part += input * input.dot(vector) }
  }

  part
}

// Returns the shortest vector that the matrix takes nearest to `target`, as one part along each
// input. Singular values of up to `floor` count as zero.
pub fn Decomposition.solve(self, target: Vector, floor: F64) -> [Vector; 3] {
  var parts = [origin; 3]
  for i, output in @outputs {
    if output.length() > floor {
      parts[i] = @inputs[i] * (output.dot(target) / output.length_squared())
    }
  }

  parts
}
