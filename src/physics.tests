// Reads the balances that a report prints, and checks them from first principles. It shares none of
// the program's rotations, inertia, outlines or twists.
import random
import vectors { vec3 }
import ./description
import ./geometry { Vector, origin }
import ./report { Report }
import ./samples { random_vector, uniform }
import ./search { starting_attitudes }
import ./study { study_all }

const radius = 6_778_137.0  // m, at a height of 400 km
const earth_gravity = 3.986004418e14
const axes = [vec3(1.0, 0.0, 0.0), vec3(0.0, 1.0, 0.0), vec3(0.0, 0.0, 1.0)]

// `angles` are the yaw, pitch and roll, in degrees.
fn rotated(v: Vector, angles: Vector) -> Vector {
  (yaw, pitch, roll) = (angles.x.to_radians(), angles.y.to_radians(), angles.z.to_radians())
  a = vec3(v.x, v.y * roll.cos() - v.z * roll.sin(), v.y * roll.sin() + v.z * roll.cos())
  b = vec3(a.x * pitch.cos() + a.z * pitch.sin(), a.y, a.z * pitch.cos() - a.x * pitch.sin())
  vec3(b.x * yaw.cos() - b.y * yaw.sin(), b.x * yaw.sin() + b.y * yaw.cos(), b.z)
}

data Part { size: Vector, center: Vector, angles: Vector, mass: F64 }

// Returns the corners of the part, shrunk about its center, in the orbit's axes.
fn Part.corners(self, share: F64, pose: Vector) -> List<Vector> {
  List.filled_by(8, bits => {
    [x, y, z] = [1, 2, 4].map(bit => if (bits & bit) == 0 { -0.5 } else { 0.5 }) else panic("three")
    corner = vec3(x * @size.x, y * @size.y, z * @size.z) * share
    rotated(@center + rotated(corner, @angles), pose)
  })
}

fn center_of_mass(parts: [Part], pose: Vector) -> Vector {
  var moment = origin, mass = 0.0
  for part in parts {
    moment += rotated(part.center, pose) * part.mass
    mass += part.mass
  }

  moment / mass
}

// Eight points, at 1/√3 of the way to its corners, have the same inertia as a box.
fn gravity_and_turning(parts: [Part], pose: Vector) -> Vector {
  middle = center_of_mass(parts, pose)
  var twist = origin
  for part in parts {
    for point in part.corners(1 / 3.0.sqrt(), pose) {
      place = point - middle - vec3(0.0, 0.0, radius)  // from Earth's center
      pull = vec3(place.x, 0.0, place.z) / radius.powi(3) - place / place.length().powi(3)
      twist += (point - middle).cross(pull) * (earth_gravity * part.mass / 8)
    }
  }

  twist
}

// The air is cut into thin sheets. They're slanted, so that no edge lies along one.
const across = vec3(0.0, 0.8, 0.6)
const along = vec3(0.0, -0.6, 0.8)
const sheet_width = 5e-4  // m

// Returns the stretch of a sheet that a box blocks.
fn blocked(corners: [Vector], height: F64) -> (F64, F64)? {
  var crossings = List<F64>()
  for a in corners {
    if a.dot(across) >= height { continue }
    for b in corners {
      if b.dot(across) >= height {
        crossings.push((a + (b - a) * ((height - a.dot(across)) / (b - a).dot(across))).dot(along))
      }
    }
  }

  (try crossings.min(), try crossings.max())
}

// Returns drag's twist, and the whole of its force.
fn drag(parts: [Part], pose: Vector, density: F64) -> (Vector, F64) {
  middle = center_of_mass(parts, pose)
  boxes = parts.map(part => part.corners(1, pose).map(corner => corner - middle))
  pressure = density / 2 * (earth_gravity / radius) * 2.2
  var twist = origin, force = 0.0
  for sheet in -1500..1500 {
    height = (F64(sheet) + 0.5) * sheet_width
    var reached = -F64.infinity()
    for (low, high) in boxes.filter_map(box => blocked(box, height)).sorted_by(span => span.0) {
      from = max(low, reached)
      reached = max(high, reached)
      push = pressure * (reached - from) * sheet_width
      twist += (across * height + along * ((from + reached) / 2)).cross(vec3(-push, 0.0, 0.0))
      force += push
    }
  }

  (twist, force)
}

// Returns the net twist, as a share of what gravity and drag typically exert. For drag, that's its
// force on an arm of 0.1 m.
fn imbalance(parts: [Part], pose: Vector, density: F64) -> F64 {
  (air, force) = drag(parts, pose, density)
  tilted = axes.map(axis => gravity_and_turning(parts, pose + axis * 45).length())
  gravity = tilted.max() else panic("there are three")
  (gravity_and_turning(parts, pose) + air).length() / (gravity + force * 0.1)
}

fn triple(v: Vector) -> Text { "[{v.x}, {v.y}, {v.z}]" }

fn Part.json(self) -> Text {
  """
    \{"size_m": {triple(@size)}, "center_m": {triple(@center)},
    "yaw_pitch_roll_deg": {triple(@angles)}, "mass_kg": {@mass}}
    """
}

data Row { aim_error: F64, pose: Vector }

fn printed_balances(box: Part, panel: Part, camera: Vector, density: F64) -> List<Row> {
  satellite = description.parse("""
    \{
      "altitude_km": 400, "densities_kg_m3": [{density}], "damping_n_m_s": 1e-3,
      "camera": \{"direction": {triple(camera)}, "max_error_deg": 10},
      "boxes": [{box.json()}], "panels": [{panel.json()}]
    }
    """)

  text = Report(satellite, study_all(satellite, starting_attitudes(100))).text()
  table = text.split_text("\n\n").get(1) else panic("the balances come second")
  table.lines()[2..].map(line => {
    cells =
      line.words().list()[1..5].map(cell => cell.trim_suffix("°").to_float() else panic("{line}"))
    Row { aim_error: cells[0], pose: vec3(cells[1], cells[2], cells[3]) }
  })
}

// Returns the furthest that any of the satellite's axes lies from where it does in the other pose.
fn degrees_apart(pose: Vector, other: Vector) -> F64 {
  gaps = axes.map(axis => (rotated(axis, pose) - rotated(axis, other)).length())
  (gaps.max() else panic("there are three")).to_degrees()
}

fn random_part(edit rng: random.Rng, is_square: Bool) -> Part {
  (size, center) = (random_vector(edit rng, 0.1, 0.3), random_vector(edit rng, -0.1, 0.1))
  mass = uniform(edit rng, 0.5, 4)
  if is_square {
    Part { size, center: vec3(center.x, 0.0, center.z), angles: origin, mass }
  } else {
    Part { size, center, angles: random_vector(edit rng, -180, 180), mass }
  }
}

test "each printed balance has no net twist, its own camera error, and no repeat" {
  set_time_limit(120s)
  var rng = random.new(each(0..10))
  is_mirrored = each(false, true)  // A mirrored satellite balances on creases.
  density = each(0.0, 3e-13, 3e-12, 1e-10)
  box = random_part(edit rng, is_mirrored)
  var panel = random_part(edit rng, is_mirrored)
  panel.size.y = 0
  camera = random_vector(edit rng, -2, 2)

  rows = printed_balances(box, panel, camera, density)
  expect rows.size >= 8
  for index, row in rows {
    // The angles are printed to 0.01°, which is worth up to some 3e-4 of the twist.
    expect imbalance([box, panel], row.pose, density) < 1e-3
    downward = rotated(camera, row.pose).z / camera.length()
    expect row.aim_error.is_near(downward.acos().to_degrees(), 0.02)
    expect rows[..index].all(earlier => degrees_apart(row.pose, earlier.pose) > 0.02)
  }

  // The check is sharp enough to notice 1° about the axis that holds a balance most firmly.
  for row in rows[..2] {
    expect axes.any(axis => imbalance([box, panel], row.pose + axis, density) > 1e-3)
  }
}
