// Shapes and comparisons that several modules' tests share.
import random
import vectors { vec3 }
import ./attitude { Attitude }
import ./body { Block }
import ./description { Description }
import ./geometry { Matrix, Rotation, Vector, yaw_pitch_roll }
import ./twist { Conditions, Orbit }

pub fn block(size: [F64; 3], center: [F64; 3], mass: F64) -> Block {
  Block(
    vec3(size[0], size[1], size[2]),
    vec3(center[0], center[1], center[2]),
    yaw_pitch_roll(0, 0, 0),
    mass,
  )
}

// Three boxes, each with x ahead and z down when it's level.
pub const brick = block([0.2, 0.1, 0.3], [0, 0, 0], 4)       // Gravity holds it about every axis.
pub const square_box = block([0.1, 0.1, 0.3], [0, 0, 0], 4)  // Nothing holds it about z.
pub const cube = block([0.1, 0.1, 0.1], [0, 0, 0], 1)        // Nothing twists it at all.

// A rod of 1 m, which stands on top of the brick or the square box.
pub const boom = block([0.01, 0.01, 1], [0, 0, -0.65], 0.1)

// Its left mirrors its right, so it leans with its sides edge on to the air, on a crease.
pub const brick_with_boom: List<Block> = [brick, boom]

// Its weight is off all three axes, so it has no symmetry.
pub const lopsided_brick: List<Block> = [brick, block([0, 0, 0], [0.05, 0.04, 0.1], 0.5)]

// It's heavy in front, so thick air holds it along its path, where gravity would topple it.
pub const dart: List<Block> = [
  block([0.3, 0.1, 0.12], [0, 0, 0], 3),
  block([0, 0, 0], [0.1, 0, 0], 1),
]

// A sail of 2 m², with a weight that puts the center of mass 0.25 m below its middle.
pub const weighted_sail: List<Block> = [
  block([0, 1, 2], [0, 0, 0], 1),
  block([0, 0, 0], [0, 0, 0.5], 1),
]

pub const boom_example: [u8] = embed "../examples/boom.json"
pub const trim_example: [u8] = embed "../examples/trim.json"

// The file for one box, which is the brick unless it's given another size. Each of the `extra`
// fields ends with a comma.
pub fn box_file(
  extra: Str = "",
  size: Str = "[0.2, 0.1, 0.3]",
  camera: Str = "[0, 0, 1]",
  densities: Str = "[0, 1e-12]",
) -> Text {
  """
    \{
      "altitude_km": 400, "densities_kg_m3": {densities}, {extra}
      "camera": \{"direction": {camera}, "max_error_deg": 10},
      "boxes": [\{"size_m": {size}, "mass_kg": 4}]
    }
    """
}

pub fn is_near(a: Vector, b: Vector, tolerance: F64) -> Bool { (a - b).length() <= tolerance }

pub fn is_near_matrix(a: Matrix, b: Matrix, tolerance: F64) -> Bool {
  is_near(a.x, b.x, tolerance) and is_near(a.y, b.y, tolerance) and is_near(a.z, b.z, tolerance)
}

pub fn uniform(edit rng: random.Rng, low: F64, high: F64) -> F64 {
  low + (high - low) * rng.float()
}

pub fn random_vector(edit rng: random.Rng, low: F64, high: F64) -> Vector {
  vec3(uniform(edit rng, low, high), uniform(edit rng, low, high), uniform(edit rng, low, high))
}

pub fn random_rotation(edit rng: random.Rng) -> Rotation {
  angles = random_vector(edit rng, -180, 180)
  yaw_pitch_roll(angles.x, angles.y, angles.z)
}

// Boxes and panels of a CubeSat's size, at any angle, which often run through each other.
pub fn random_blocks(edit rng: random.Rng, count: Size) -> List<Block> {
  var blocks = List<Block>()
  for _ in 0..count {
    var size = random_vector(edit rng, 0.05, 0.3)
    if rng.chance(0.3) { size.z = 0 }
    center = random_vector(edit rng, -0.15, 0.15)
    blocks.push(Block(size, center, random_rotation(edit rng), uniform(edit rng, 0.1, 2)))
  }

  blocks
}

// A box with an upright or a flat panel. Its left mirrors its right, as on most real satellites, so
// it balances on a crease, where small disturbances say least about larger ones.
pub fn random_finned_box(edit rng: random.Rng) -> Description {
  (x, z) = (uniform(edit rng, -0.3, 0.3), uniform(edit rng, -0.3, 0.3))
  description.parse("""
    \{
      "altitude_km": 400, "densities_kg_m3": [{10.0.pow(uniform(edit rng, -12.5, -11.5))}],
      "damping_n_m_s": {if rng.chance(0.5) { 0.0 } else { 10.0.pow(uniform(edit rng, -8, -5)) }},
      "camera": \{"direction": [{uniform(edit rng, -0.3, 0.3)}, 0.1, 1], "max_error_deg": 45},
      "boxes": [\{"size_m": [{uniform(edit rng, 0.1, 0.3)}, 0.1, 0.34], "mass_kg": 6}],
      "panels": [\{
        "size_m": {if rng.chance(0.5) { "[0.3, 0, 0.2]" } else { "[0.3, 0.2, 0]" }},
        "center_m": [{x}, 0, {z}], "mass_kg": 0.2
      }],
      "trim": \{"position_m": [0, 0, -0.15], "mass_kg": \{"from": 0, "to": 0.4, "count": 2}}
    }
    """)
}

pub fn facing(yaw_deg: F64, pitch_deg: F64, roll_deg: F64) -> Attitude {
  Attitude { rotation: yaw_pitch_roll(yaw_deg, pitch_deg, roll_deg) }
}

pub fn air(density: F64, damping: F64 = 0) -> Conditions {
  Conditions { orbit: Orbit.at_altitude(400), density, drag_coefficient: 2.2, damping }
}
