// The team's description of its satellite, as it's written in JSON, and the designs that it allows.
import json { Json }
import vectors { vec3 }
import extra/space { Quat }
import ./attitude { Attitude }
import ./body { Block, Body }
import ./geometry { Rotation, Vector, origin, x_axis, y_axis, yaw_pitch_roll, z_axis }
import ./motion { Motion }
import ./twist { Conditions, Orbit }

// A `where` can't share its message, so those for these limits give just the name of a row here.
table Limit        | message: LogLine {
  too_thick        | "can be 1e-9 kg/m³ at most, or the air is too thick to orbit in"
  too_many_designs | "asks for too many designs: the limit is 10000"
}

type Positive = F64 where it > 0, "must be more than 0"
type Amount = F64 where it >= 0, "can't be negative"
type Count = Int where it >= 1, "must be at least 1"
type ErrorLimit = F64 where 0 < it < 90, "must be more than 0 and less than 90"

type Density = Amount where it <= 1e-9, "too_thick"
type Densities = List<Density> where it.size > 0, "needs at least one density"

type Triple = [F64; 3]
type Direction = Triple where vector(it).normalize() is not none, "needs to point somewhere"
type BoxSize = Triple where it.all(side => side > 0), "needs three sides of more than 0"

type PanelSize = Triple
  where it.count(side => side > 0) == 2 and it.any(side => side == 0),
    "needs one side of 0, and two of more than 0"

fn vector(triple: Triple) -> Vector { vec3(triple[0], triple[1], triple[2]) }

fn unit_vector(direction: Direction) -> Vector {
  vector(direction).normalize() else panic("a Direction can be normalized")
}

pub data Description {
  altitude_km: Positive,
  densities_kg_m3: Densities,
  drag_coefficient: Positive = 2.2,
  damping_n_m_s: Amount = 0,
  camera: Camera,
  boxes: List<Part<BoxSize>> = [],
  panels: List<Part<PanelSize>> = [],
  boom: Boom?,
  trim: Trim?,
  written_release: Release??,  // A null is some(none), to be refused. Use `release()` to read it.
}
  where boxes.size > 0 or panels.size > 0, "needs at least one box or panel",
    // It divides, since the product of two counts could overflow.
    (boom?.length_m.count else 1) <= 10_000 / (trim?.mass_kg.count else 1), "too_many_designs",
    written_release is not some(none), "can't have a release that's null"

Description is Json { written_release as "release" }

pub fn Description.release(self) -> Release? { @written_release else none }

pub data Camera { direction: Direction, max_error_deg: ErrorLimit }

pub fn Camera.axis(self) -> Vector { unit_vector(@direction) }

pub data Part<Sides> {
  name: Text = "",  // only for the reader of the file
  size_m: Sides,
  center_m: Triple = [0, 0, 0],
  yaw_pitch_roll_deg: Triple = [0, 0, 0],
  mass_kg: Positive,
}

// A square rod, with a point mass at its tip.
pub data Boom {
  root_m: Triple,
  direction: Direction,
  width_m: Amount,
  kg_per_m: Amount,
  tip_mass_kg: Amount,
  length_m: Sweep,
}

// A point mass, which catches no air.
pub data Trim { position_m: Triple, mass_kg: Sweep }

type Orbits = Int where 1 <= it <= 1000
type States = List<State> where 1 <= it.size <= 100, "needs 1 to 100 states"
type TurningRate = F64 where -10 <= it <= 10, "must be -10 to 10"

// The ways in which the satellite may be let go, and how long it then has to settle.
pub data Release { within_orbits: Orbits, states: States }

pub data State {
  yaw_pitch_roll_deg: Triple = [0, 0, 0],
  turning_deg_s: [TurningRate; 3] = [0, 0, 0],  // relative to the orbit, about its own x, y and z
}

// A flight's unit of time is a radian of the orbit.
pub fn State.motion(self, orbit: Orbit) -> Motion {
  // Whole turns are dropped first, since a huge angle would overflow on its way to radians.
  angles = @yaw_pitch_roll_deg.map(angle => angle % 360)
  [x, y, z] = @turning_deg_s
  Motion {
    attitude: Attitude { rotation: yaw_pitch_roll(angles[0], angles[1], angles[2]) },
    turning: vec3(x.to_radians(), y.to_radians(), z.to_radians()) / orbit.rate(),
  }
}

pub data Sweep { from: Amount, to: Amount, count: Count }
  where from <= to and (count == 1) == (from == to),
    "needs from below to and a count of 2 or more, or from equal to to and a count of 1"

fn Sweep.values(self) -> List<F64> {
  claim result.size == @count and result[@count - 1] == @to
  claim if @to <= F64.max_value() { result[0] == @from }

  List.filled_by(@count, index => {
    if index == @count - 1 { @to } else { @from + (@to - @from) * (F64(index) / F64(@count - 1)) }
  })
}

pub fn parse(source: [u8]) -> Description {
  json.decode_strict<Description>(source, accepts_non_finite: false) catch e {
    limit = broken_limit(e, source) else fail e
    fail json.Error { ..e, reason: limit.message }
  }
}

// A number that's too large for its type never reaches a `where`, so its place tells its limit.
fn broken_limit(e: json.Error, source: [u8]) -> Limit? {
  is_huge = e.reason == "is out of range" and e.offset is some(at) and source.get(at) != '-'
  if is_huge and e.path.starts_with("densities_kg_m3") {
    :too_thick
  } else if is_huge and e.path.ends_with(".count") {
    :too_many_designs
  } else {
    Limit.from_name("{e.reason}")
  }
}

// One choice of what the team left open. Each is none if the satellite has no such part.
pub data Design { boom_length: F64?, trim_mass: F64? }

spec fn count_of(sweep: Sweep?) -> Int { sweep?.count else 1 }

// A part that the satellite doesn't have counts as one choice, which is none.
spec fn is_value(sweep: Sweep?, index: Int, value: F64?) -> Bool {
  if sweep is some(given) { identical(value, given.values().get(index)) } else { value is none }
}

// Returns every pairing, from the shortest boom to the longest, and for each, the lightest trim
// first.
pub fn Description.designs(self) -> List<Design> {
  spec booms = count_of(@boom?.length_m)
  spec trims = count_of(@trim?.mass_kg)
  claim result.size == booms * trims
  claim every i in 0..booms {
    every j in 0..trims {
      is_value(@boom?.length_m, i, result[i * trims + j].boom_length)
        and is_value(@trim?.mass_kg, j, result[i * trims + j].trim_mass)
    }
  }

  lengths = choices(@boom?.length_m)
  masses = choices(@trim?.mass_kg)
  List.filled_by(lengths.size * masses.size, index => {
    Design { boom_length: lengths[index / masses.size], trim_mass: masses[index % masses.size] }
  })
}

fn choices(sweep: Sweep?) -> List<F64?> {
  if sweep is some(given) { given.values().map(value => some(value)) } else { [none] }
}

fn block_of(size: Triple, center: Triple, angles: Triple, mass: F64) -> Block {
  Block(vector(size), vector(center), yaw_pitch_roll(angles[0], angles[1], angles[2]), mass)
}

fn point_mass(position: Vector, mass: F64) -> Block {
  Block { center: position, half_edges: [origin; 3], mass }
}

// Takes z to `axis` by way of the nearest of the satellite's axes, so that a rod's sides stay as
// square to those as they can. The shortest turn would spin a rod that points nearly along -z.
fn turn_onto(axis: Vector) -> Rotation {
  index = axis.dominant_axis()
  nearest = [x_axis, y_axis, z_axis][index] * axis.component(index).sign()
  square = Quat.rotation_between(z_axis, nearest) else panic("both are unit vectors")
  lean = Quat.rotation_between(nearest, axis) else panic("both are unit vectors")
  lean.times(square)
}

fn Boom.blocks(self, length: F64) -> List<Block> {
  (root, axis) = (vector(@root_m), unit_vector(@direction))
  rod = Block(
    vec3(@width_m, @width_m, length),
    root + axis * (length / 2),
    turn_onto(axis),
    @kg_per_m * length,
  )
  tip = point_mass(root + axis * length, @tip_mass_kg)
  if length > 0 { [rod, tip] } else { [tip] }
}

pub fn Description.body(self, design: Design) -> Body {
  var blocks = @boxes.map(p => block_of(p.size_m, p.center_m, p.yaw_pitch_roll_deg, p.mass_kg))
  blocks += @panels.map(p => block_of(p.size_m, p.center_m, p.yaw_pitch_roll_deg, p.mass_kg))
  if @boom is some(boom) and design.boom_length is some(length) { blocks += boom.blocks(length) }
  if @trim is some(trim) and design.trim_mass is some(mass) {
    blocks.push(point_mass(vector(trim.position_m), mass))
  }

  Body(blocks)
}

pub fn Description.orbit(self) -> Orbit { Orbit.at_altitude(@altitude_km) }

pub fn Description.conditions(self, density: F64) -> Conditions {
  Conditions {
    orbit: @orbit(),
    density,
    drag_coefficient: @drag_coefficient,
    damping: @damping_n_m_s,
  }
}
