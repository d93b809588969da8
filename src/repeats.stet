// A set of attitudes that's quick to search for the same rotation, however many it holds.
import ./attitude { Attitude, sameness_is_a_hundredth_of_a_degree, squared_gap }

// Three parts of a quaternion are measured in ticks, whatever their signs. Those of the same
// rotation are at most one tick apart, so they're usually in the same cell.
type Tick = Int where 0 <= it <= 16_384
type Cell = (Int, Int, Int)

const ticks_in_cell = 8

fn tick(part: F64) -> Tick { (part * 8192).to_int_clamped(-16_384, 16_384).abs() }

fn cell_of(attitude: Attitude) -> Cell {
  [x, y, z, _] = attitude.rotation.parts
  (tick(x) / ticks_in_cell, tick(y) / ticks_in_cell, tick(z) / ticks_in_cell)
}

spec fn is_a_tick_from(a: F64, b: F64) -> Bool { tick(a) - 1 <= tick(b) <= tick(a) + 1 }

proof fn near_parts_are_a_tick_apart(a: F64, b: F64, sign: F64) {
  require a.abs() <= 2, b.abs() <= 2, sign == 1 or sign == -1, (a - sign * b).abs() <= 1e-4

  claim is_a_tick_from(a, b)

  if sign == 1 {
    prove (a * 8192 - b * 8192).abs() <= 0.9
  } else {
    prove (a * 8192 + b * 8192).abs() <= 0.9
  }
}

proof fn a_small_gap_has_near_parts(a: [F64; 4], b: [F64; 4], sign: F64) {
  require sign == 1 or sign == -1, squared_gap(a, b, sign) <= 7.63e-9
  require a[0].abs() <= 2, a[1].abs() <= 2, a[2].abs() <= 2, a[3].abs() <= 2
  require b[0].abs() <= 2, b[1].abs() <= 2, b[2].abs() <= 2, b[3].abs() <= 2

  claim (a[0] - sign * b[0]).abs() <= 1e-4
  claim (a[1] - sign * b[1]).abs() <= 1e-4
  claim (a[2] - sign * b[2]).abs() <= 1e-4
}

spec fn is_beside(a: Attitude, b: Attitude) -> Bool {
  (p, q) = (a.rotation.parts, b.rotation.parts)
  is_a_tick_from(p[0], q[0]) and is_a_tick_from(p[1], q[1]) and is_a_tick_from(p[2], q[2])
}

proof fn the_same_rotation_is_beside(a: Attitude, b: Attitude) {
  claim if a.is_unit() and b.is_unit() and a.is_same(b) { is_beside(a, b) }

  if a.is_unit() and b.is_unit() and a.is_same(b) {
    (p, q) = (a.rotation.parts, b.rotation.parts)
    sameness_is_a_hundredth_of_a_degree(a, b)
    sign = if squared_gap(p, q, 1) <= 7.63e-9 { 1.0 } else { -1.0 }
    a_small_gap_has_near_parts(p, q, sign)
    near_parts_are_a_tick_apart(p[0], q[0], sign)  // for x
    near_parts_are_a_tick_apart(p[1], q[1], sign)  // for y
    near_parts_are_a_tick_apart(p[2], q[2], sign)  // for z
  }
}

fn cells_around(attitude: Attitude) -> List<Cell> {
  claim every other: Attitude {
    if is_beside(other, attitude) { result.has(cell_of(other)) }
  }

  [x, y, z, _] = attitude.rotation.parts
  var cells = List<Cell>()
  for i in places_around(x) {
    for j in places_around(y) {
      for k in places_around(z) { cells.push((i, j, k)) }
    }
  }

  cells
}

fn places_around(part: F64) -> List<Int> {
  claim every other: F64 {
    if is_a_tick_from(other, part) { result.has(tick(other) / ticks_in_cell) }
  }

  (low, high) = ((tick(part) - 1) / ticks_in_cell, (tick(part) + 1) / ticks_in_cell)
  if low == high { [low] } else { [low, high] }
}

pub type Seen { cells: Map<Cell, List<Attitude>> }
  claim every cell, members in @cells {
    every member in members { member.is_unit() and cell_of(member) == cell }
  }

pub spec fn Seen.holds(self, attitude: Attitude) -> Bool {
  any _, members in @cells {
    any member in members { identical(member, attitude) }
  }
}

pub fn Seen.new() -> Seen {
  claim every attitude: Attitude { not result.holds(attitude) }

  Seen { cells: Map() }
}

pub fn Seen.add(edit self, attitude: Attitude) {
  require attitude.is_unit()

  claim every other: Attitude {
    @holds(other) == ((old self).holds(other) or identical(other, attitude))
  }

  @cells.get_or_insert(cell_of(attitude), []).push(attitude)
}

pub fn Seen.has_same(self, attitude: Attitude) -> Bool {
  require attitude.is_unit()

  claim result == any other: Attitude { @holds(other) and other.is_same(attitude) }

  prove every other: Attitude {
    if other.is_unit() and other.is_same(attitude) { is_beside(other, attitude) }
  } by {
    the_same_rotation_is_beside(other, attitude)
  }

  cells_around(attitude).any(cell => {
    @cells.get(cell) is some(members) and members.any(member => member.is_same(attitude))
  })
}
