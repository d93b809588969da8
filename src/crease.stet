// The twist that meets a very small turn from a balance on a crease. It's in proportion to the size
// of the turn, but it has another slope in each sector of the ways that the heading can swing.
import math { tau }
import vectors { Vec2, vec2 }
import ./attitude { Attitude }
import ./geometry { Vector }
import ./twist { Model }

const probe = 1e-6  // radians

// A sector is halved until its twist is this even, as a share of the largest, or it's this narrow.
const unevenness = 1e-7
const narrowest = 1e-3  // radians

// A turn's parts about right and down. Its part about ahead doesn't swing the heading.
type Swing = Vec2<F64>

// A border between two sectors, with the twist for each radian of a swing along it.
data Spoke { angle: F64, swing: Swing, twist: Vector }

// The twist is measured at three distances, which cancels its curve. The balance isn't one of them,
// since it may lie a hair to the other side.
fn Spoke.new(model: Model, balance: Attitude, angle: F64) -> Spoke {
  swing = vec2(angle.cos(), angle.sin())
  turn = (balance.right() * swing.x + balance.down() * swing.y) * probe
  near = model.net_twist(balance.turned(turn))
  middle = model.net_twist(balance.turned(turn * 2))
  far = model.net_twist(balance.turned(turn * 3))
  Spoke { angle, swing, twist: (middle * 4 - near * 2.5 - far * 1.5) / probe }
}

fn twist_between(from: Spoke, to: Spoke, swing: Swing) -> Vector {
  (from.twist * swing.cross(to.swing) + to.twist * from.swing.cross(swing))
    / from.swing.cross(to.swing)
}

// Adds the spokes after `from`, up to and including `to`.
fn add_spokes(edit spokes: List<Spoke>, model: Model, balance: Attitude, from: Spoke, to: Spoke) {
  middle = Spoke(model, balance, (from.angle + to.angle) / 2)
  error = (twist_between(from, to, middle.swing) - middle.twist).length()
  if error > unevenness * model.scale and to.angle - from.angle > narrowest {
    add_spokes(edit spokes, model, balance, from, middle)
    add_spokes(edit spokes, model, balance, middle, to)
  } else {
    spokes.push(to)
  }
}

pub type Sectors {
  ahead: Vector,
  right: Vector,
  down: Vector,
  roll_twist: Vector,   // for each radian about ahead
  spokes: List<Spoke>,  // all the way round, so the last repeats the first
  latest: Size = 0,     // the sector of the latest turn, which the next is seldom far from
}

pub fn Sectors.new(model: Model, balance: Attitude) -> Sectors {
  var spokes: List<Spoke> = [Spoke(model, balance, 0)]
  for index in 1..=16 {
    (from, to) = (spokes[spokes.size - 1], Spoke(model, balance, tau * F64(index) / 16))
    add_spokes(edit spokes, model, balance, from, to)
  }

  (ahead, right, down) = (balance.ahead(), balance.right(), balance.down())
  Sectors { ahead, right, down, roll_twist: model.slope(balance).apply(ahead), spokes }
}

pub fn Sectors.twist(edit self, turn: Vector) -> Vector {
  swing = vec2(turn.dot(@right), turn.dot(@down))
  last = @spokes.size - 2
  while @spokes[@latest].swing.cross(swing) < 0 {
    @latest = if @latest == 0 { last } else { @latest - 1 }
  }

  while @spokes[@latest + 1].swing.cross(swing) > 0 {
    @latest = if @latest == last { 0 } else { @latest + 1 }
  }

  twist_between(@spokes[@latest], @spokes[@latest + 1], swing) + @roll_twist * turn.dot(@ahead)
}
