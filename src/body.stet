// A rigid satellite made of blocks, and how its mass is spread. Units are meters and kilograms.
import ./geometry { Matrix, Rotation, Vector, matrix_of, origin, x_axis, y_axis, z_axis }

// A box of even density. With one edge of zero it's a flat panel, with two a rod, and with three a
// point mass.
pub data Block {
  center: Vector,
  half_edges: [Vector; 3],  // from the center to the middle of three faces that meet
  mass: F64,
}

pub fn Block.new(size: Vector, center: Vector, turn: Rotation, mass: F64) -> Block {
  half = size / 2
  half_edges = [
    turn.rotate(x_axis * half.x),
    turn.rotate(y_axis * half.y),
    turn.rotate(z_axis * half.z),
  ]

  Block { center, half_edges, mass }
}

// Returns half the area of the surface, which no outline of the block can exceed.
pub fn Block.area(self) -> F64 {
  [a, b, c] = @half_edges
  4 * (a.cross(b).length() + b.cross(c).length() + c.cross(a).length())
}

// Returns the angular momentum of the block as it turns about the origin.
fn Block.momentum(self, spin: Vector) -> Vector {
  var total = @center.cross(spin.cross(@center))
  for edge in @half_edges { total += edge.cross(spin.cross(edge)) / 3 }
  total * @mass
}

pub data Body {
  mass: F64,
  center_of_mass: Vector,  // in the coordinates that the blocks were given in
  inertia: Matrix,         // about the center of mass
  surfaces: List<Block>,   // the blocks that air can hit, placed relative to the center of mass
}

pub fn Body.new(blocks: [Block]) -> Body {
  var mass = 0.0, moment = origin
  for block in blocks {
    mass += block.mass
    moment += block.center * block.mass
  }

  center_of_mass = moment / mass
  centered = blocks.map(block => Block { ..block, center: block.center - center_of_mass })
  inertia = matrix_of(spin => {
    var total = origin
    for block in centered { total += block.momentum(spin) }
    total
  })

  Body { mass, center_of_mass, inertia, surfaces: centered.filter(block => block.area() > 0) }
}
