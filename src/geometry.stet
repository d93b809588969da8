// Vectors, matrices and rotations in double precision.
import vectors { Vec3, vec3 }
import extra/space

pub type Vector = Vec3<F64>
pub type Matrix = space.Mat3<F64>
pub type Rotation = space.Quat<F64>

pub const origin: Vector = vec3(0.0, 0.0, 0.0)
pub const x_axis: Vector = vec3(1.0, 0.0, 0.0)
pub const y_axis: Vector = vec3(0.0, 1.0, 0.0)
pub const z_axis: Vector = vec3(0.0, 0.0, 1.0)

// Returns the matrix of a linear function.
pub fn matrix_of(f: fn(Vector) -> Vector) -> Matrix {
  space.Mat3 { x: f(x_axis), y: f(y_axis), z: f(z_axis) }
}

// Turns about z, then about the new y, and then about the new x, as an aircraft does.
pub fn yaw_pitch_roll(yaw_deg: F64, pitch_deg: F64, roll_deg: F64) -> Rotation {
  space.Quat.from_euler(:zyx, yaw_deg.to_radians(), pitch_deg.to_radians(), roll_deg.to_radians())
}

test "yaw turns x toward y, pitch turns z toward x, and roll turns y toward z" {
  expect (yaw_pitch_roll(90, 0, 0).rotate(x_axis) - y_axis).length() < 1e-15
  expect (yaw_pitch_roll(0, 90, 0).rotate(z_axis) - x_axis).length() < 1e-15
  expect (yaw_pitch_roll(0, 0, 90).rotate(y_axis) - z_axis).length() < 1e-15
  expect (yaw_pitch_roll(90, 0, 90).rotate(z_axis) - x_axis).length() < 1e-15
}
