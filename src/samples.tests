// Shapes and comparisons that several modules' tests share.
import vectors { vec3 }
import ./body { Block }
import ./geometry { Matrix, Vector, yaw_pitch_roll }

pub fn block(size: [F64; 3], center: [F64; 3], mass: F64) -> Block {
  Block(
    vec3(size[0], size[1], size[2]),
    vec3(center[0], center[1], center[2]),
    yaw_pitch_roll(0, 0, 0),
    mass,
  )
}

pub fn is_near(a: Vector, b: Vector, tolerance: F64) -> Bool { (a - b).length() <= tolerance }

pub fn is_near_matrix(a: Matrix, b: Matrix, tolerance: F64) -> Bool {
  is_near(a.x, b.x, tolerance) and is_near(a.y, b.y, tolerance) and is_near(a.z, b.z, tolerance)
}
