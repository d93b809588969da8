// The twists on a satellite that keeps one attitude as it goes round a circular orbit.
import ./attitude { Attitude }
import ./body { Block, Body }
import ./geometry { Matrix, Vector, matrix_of, origin }
import ./silhouette { Silhouette }

const earth_radius = 6_378_137.0      // m, at the equator
const earth_gravity = 3.986004418e14  // m³/s², the constant of gravity times Earth's mass

pub data Orbit { radius: F64 }  // m

pub fn Orbit.at_altitude(kilometers: F64) -> Orbit {
  Orbit { radius: earth_radius + kilometers * 1000 }
}

// In m/s.
pub fn Orbit.speed(self) -> F64 { (earth_gravity / @radius).sqrt() }

// In radians a second.
pub fn Orbit.rate(self) -> F64 { @speed() / @radius }

pub data Conditions {
  orbit: Orbit,
  density: F64,  // kg/m³
  drag_coefficient: F64,
  damping: F64,  // N·m·s, against any turning relative to the orbit's axes
}

// A satellite in one density of air. Its unit of time is a radian of the orbit, and its unit of
// inertia is the sum of the three moments, so that gravity's twist is at most about 1.
pub type Model {
  pub readonly inertia: Matrix,
  pub readonly damping: F64,
  pub readonly scale: F64,  // roughly the largest that a twist could be, which tolerances go by
  pressure: F64,
  surfaces: List<Block>,
}

// Rounding would swamp the answer, the numbers would overflow, or the work would never end.
pub table OutOfRange | message: Str {
  inertia            | "the satellite is too large, too small or too thin to calculate with"
  drag               | "the drag is too strong to calculate with"
  damping            | "the damping is too strong to calculate with"
  wobble             | "the satellite wobbles too fast to calculate with"
}

const widest_ratio = 1e12

pub fn Model.new(body: Body, conditions: Conditions) -> Model {
  unit = body.inertia.x.x + body.inertia.y.y + body.inertia.z.z
  inertia = body.inertia / unit
  if not (inertia.determinant() > 1 / widest_ratio) { fail OutOfRange.inertia }

  // Half the density times the speed squared, over the rate squared.
  radius = conditions.orbit.radius
  pressure = conditions.density / 2 * radius * radius * conditions.drag_coefficient / unit
  var scale = 1.0, span = 0.0
  for block in body.surfaces {
    [a, b, c] = block.half_edges
    reach = block.center.length() + (a + b + c).length()
    scale += pressure * block.area() * reach
    span = max(span, 2 * reach)
  }

  if not (scale < widest_ratio) { fail OutOfRange.drag }

  // The rounding in an outline's moment grows with the cube of its span, however thin the parts
  // are.
  if not (pressure * span.powi(3) < widest_ratio * scale) { fail OutOfRange.inertia }

  damping = conditions.damping / conditions.orbit.rate() / unit
  if not (damping < widest_ratio) { fail OutOfRange.damping }

  Model { inertia, damping, scale, pressure, surfaces: body.surfaces }
}

// The air gives up its momentum to whatever it hits first, so it pushes straight back, at the
// centroid of the silhouette. `heading` needn't be a unit vector.
fn Model.drag(self, heading: Vector) -> Vector {
  if @pressure == 0 { return origin }
  view = heading / heading.length()
  view.cross(Silhouette(@surfaces, view).moment) * @pressure
}

// Returns the sum of gravity's twist, the twist of turning once an orbit, and drag's twist.
pub fn Model.net_twist(self, attitude: Attitude) -> Vector {
  (down, right) = (attitude.down(), attitude.right())
  down.cross(@inertia.apply(down)) * 3
    - right.cross(@inertia.apply(right))
    + @drag(attitude.ahead())
}

const difference_step = 1e-6

// Returns how the net twist changes with a small turn. Drag has a crease wherever a face is edge
// on, so its part can be measured a little to one side, by adding `aside` to the heading.
pub fn Model.slope(self, attitude: Attitude, aside: Vector = origin) -> Matrix {
  (ahead, right, down) = (attitude.ahead(), attitude.right(), attitude.down())
  drag_right = @drag_slope(ahead + aside, right)
  drag_down = @drag_slope(ahead + aside, down)
  matrix_of(turn => {
    swing = ahead.cross(turn)
    @inertia_slope(down, turn) * 3
      - @inertia_slope(right, turn)
      + drag_right * swing.dot(right)
      + drag_down * swing.dot(down)
  })
}

fn Model.drag_slope(self, heading: Vector, toward: Vector) -> Vector {
  step = toward * difference_step
  (@drag(heading + step) - @drag(heading - step)) / (2 * difference_step)
}

// The derivative of axis × (inertia · axis), for an axis of the orbit.
fn Model.inertia_slope(self, axis: Vector, turn: Vector) -> Vector {
  swing = axis.cross(turn)
  swing.cross(@inertia.apply(axis)) + axis.cross(@inertia.apply(swing))
}

// Returns a twist as a share of the largest that it could be. Drag has none about the direction of
// flight, so there that's gravity's, until drag is so strong that the errors in measuring it show.
pub fn Model.relative(self, attitude: Attitude, twist: Vector) -> Vector {
  roll = attitude.ahead() * attitude.ahead().dot(twist)
  roll / max(1, @scale / 1e5) + (twist - roll) / @scale
}

pub fn Model.relative_slope(self, attitude: Attitude, slope: Matrix) -> Matrix {
  matrix_of(turn => @relative(attitude, slope.apply(turn)))
}

pub fn Model.relative_twist(self, attitude: Attitude) -> Vector {
  @relative(attitude, @net_twist(attitude))
}

// Returns the twist that meets each small turn from an attitude, as a share of the largest. A
// balance is loose if that's next to none about some axis, and held if it isn't. `aside` is as for
// `slope`.
pub fn Model.hold(self, attitude: Attitude, aside: Vector = origin) -> Matrix {
  @relative_slope(attitude, @slope(attitude, aside))
}
