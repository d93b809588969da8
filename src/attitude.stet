// Which way a satellite faces, relative to its orbit.
import math { pi }
import extra/space { Quat }
import ./geometry { Rotation, Vector, x_axis, y_axis, z_axis }

// The orbit's own axes are x ahead, y to the right and z straight down. The rotation takes a
// direction in the satellite's coordinates to the same direction in the orbit's.
pub data Attitude { rotation: Rotation }

// These give the orbit's axes in the satellite's coordinates.
pub fn Attitude.ahead(self) -> Vector { @rotation.inverse().rotate(x_axis) }
pub fn Attitude.right(self) -> Vector { @rotation.inverse().rotate(y_axis) }
pub fn Attitude.down(self) -> Vector { @rotation.inverse().rotate(z_axis) }

// `turn` is an axis in the satellite's coordinates, times an angle in radians.
pub fn Attitude.turned(self, turn: Vector) -> Attitude {
  tested claim if @is_unit() { result.is_unit() }

  rotation = @rotation.times(Quat.from_rotation_vector(turn)).normalize()
  Attitude { rotation: rotation else panic("a turn is finite") }
}

// Turns it right-handed about the axis midway between ahead, right and down.
pub fn Attitude.nudged(self, radians: F64) -> Attitude {
  @turned((@ahead() + @right() + @down()) * (radians / 3.0.sqrt()))
}

// Returns the shortest turn from this attitude to the other.
pub fn Attitude.turn_to(self, other: Attitude) -> Vector {
  @rotation.inverse().times(other.rotation).to_rotation_vector()
}

// The attitude after half a turn about the direction of flight. Every twist is the same in both.
pub fn Attitude.rolled_over(self) -> Attitude { @turned(@ahead() * pi) }

// Returns 1 for the same rotation and 0 for one that's half a turn away. A quaternion and its
// negative are the same rotation.
pub fn Attitude.closeness(self, other: Attitude) -> F64 {
  (a, b) = (@rotation.parts, other.rotation.parts)
  (a[0] * b[0] + a[1] * b[1] + a[2] * b[2] + a[3] * b[3]).abs()
}

const same_closeness = (0.01 / 2).to_radians().cos()

// Attitudes within a hundredth of a degree count as the same rotation.
pub fn Attitude.is_same(self, other: Attitude) -> Bool { @closeness(other) >= same_closeness }

pub fn Attitude.is_unit(self) -> Bool {
  [x, y, z, w] = @rotation.parts
  x.abs() <= 2
    and y.abs() <= 2
    and z.abs() <= 2
    and w.abs() <= 2
    and (x * x + y * y + z * z + w * w - 1).abs() <= 1e-14
}

pub spec fn squared_gap(a: [F64; 4], b: [F64; 4], sign: F64) -> F64 {
  (x, y, z, w) = (a[0] - sign * b[0], a[1] - sign * b[1], a[2] - sign * b[2], a[3] - sign * b[3])
  x * x + y * y + z * z + w * w
}

// Unit quaternions of rotations that differ by an angle θ are 2 sin(θ / 4) apart, for one choice of
// sign. The square of that is about 7.6e-9 at 0.00999°, and 7.63e-9 at 0.01001°.
spec fn is_within(a: Attitude, b: Attitude, squared: F64) -> Bool {
  squared_gap(a.rotation.parts, b.rotation.parts, 1) <= squared
    or squared_gap(a.rotation.parts, b.rotation.parts, -1) <= squared
}

pub proof fn sameness_is_a_hundredth_of_a_degree(a: Attitude, b: Attitude) {
  require a.is_unit(), b.is_unit()

  claim if is_within(a, b, 7.6e-9) { a.is_same(b) }
  claim if a.is_same(b) { is_within(a, b, 7.63e-9) }
}

pub proof fn sameness_is_mutual(a: Attitude, b: Attitude) { claim a.is_same(b) == b.is_same(a) }

// Returns the angle in degrees from straight down to `camera`, a direction in the satellite's
// coordinates. It's rounded to a millionth of a degree, so that rounding errors don't break ties.
pub fn Attitude.aim_error(self, camera: Vector) -> F64 {
  space.angle_between(camera, @down()).to_degrees().round_to(6)
}
