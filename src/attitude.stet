// Which way a satellite faces, relative to its orbit.
import extra/space { Quat }
import ./geometry { Rotation, Vector, x_axis, y_axis, z_axis }

// The orbit's own axes are x ahead, y to the right and z straight down. The rotation takes a
// direction in the satellite's coordinates to the same direction in the orbit's.
pub data Attitude { rotation: Rotation }

// These give the orbit's axes in the satellite's coordinates.
pub fn Attitude.ahead(self) -> Vector { @rotation.inverse().rotate(x_axis) }
pub fn Attitude.right(self) -> Vector { @rotation.inverse().rotate(y_axis) }
pub fn Attitude.down(self) -> Vector { @rotation.inverse().rotate(z_axis) }

// `turn` is an axis in the satellite's coordinates, times an angle in radians.
pub fn Attitude.turned(self, turn: Vector) -> Attitude {
  rotation = @rotation.times(Quat.from_rotation_vector(turn)).normalize()
  Attitude { rotation: rotation else panic("a turn is finite") }
}
