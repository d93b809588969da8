// The outline that a satellite shows to the oncoming air. Where blocks overlap or stand behind one
// another, the air is only stopped once.
import vectors { Vec2, vec2 }
import ./body { Block }
import ./geometry { Vector }

pub data Silhouette {
  area: F64,
  moment: Vector,  // the area times its centroid, which is at right angles to the view
}

type Point = Vec2<F64>

// A convex polygon, by its corners in counterclockwise order.
type Polygon = List<Point>

// The points whose dot product with `normal` is at most `offset`.
data HalfPlane { normal: Point, offset: F64 }

fn HalfPlane.excess(self, point: Point) -> F64 { @normal.dot(point) - @offset }

// A block's outline, which is a hexagon or a parallelogram, in both of the forms that clipping
// needs.
data Outline { corners: Polygon, sides: List<HalfPlane> }

fn Outline.new(block: Block, across: Vector, up: Vector) -> Outline {
  center = vec2(block.center.dot(across), block.center.dot(up))

  // With every half edge pointing upward, and sorted by angle, they go round half of the outline.
  var steps = List<Point>()
  for edge in block.half_edges {
    step = vec2(edge.dot(across), edge.dot(up))
    if step.x != 0 or step.y != 0 {
      steps.push(if step.y < 0 { -step } else { step })
    }
  }

  steps.sort_by(step => -step.x / (step.x.abs() + step.y))

  var corner = center, corners = Polygon(), sides = List<HalfPlane>()
  for step in steps { corner -= step }
  for sign in [1.0, -1.0] {
    for step in steps {
      corners.push(corner)
      corner += step * (2 * sign)

      // An edge that's seen end on has a direction that's only rounding. Measuring the outline's
      // width along the normal gives a side that never cuts into it, whatever that direction is.
      normal = vec2(step.y, -step.x) * sign
      var offset = normal.dot(center)
      for other in steps { offset += normal.dot(other).abs() }
      sides.push(HalfPlane { normal, offset })
    }
  }

  Outline { corners, sides }
}

// Returns the parts of the polygon that are inside and outside the half plane.
fn split(polygon: Polygon, side: HalfPlane) -> (Polygon, Polygon) {
  var inside = Polygon(), outside = Polygon()
  var from = polygon.last() else return (inside, outside)
  var from_excess = side.excess(from)
  for to in polygon {
    excess = side.excess(to)
    if (from_excess > 0) != (excess > 0) {
      crossing = from.mix(to, from_excess / (from_excess - excess))
      inside.push(crossing)
      outside.push(crossing)
    }

    if excess > 0 { outside.push(to) } else { inside.push(to) }
    from = to
    from_excess = excess
  }

  (inside, outside)
}

// Adds to `visible` the convex pieces of `polygon` that this outline doesn't cover.
fn Outline.cut_from(self, take polygon: Polygon, edit visible: List<Polygon>) {
  if @sides.any(side => polygon.all(corner => side.excess(corner) >= 0)) {
    return visible.push(polygon)
  }

  var rest = polygon
  for side in @sides {
    if rest.all(corner => side.excess(corner) <= 0) { continue }
    (inside, outside) = split(rest, side)
    visible.push(outside)
    rest = inside
  }
}

// Looks along `view`, which is a unit vector. Blocks often share a face or an edge, so this adds up
// the areas of pieces: rounding then costs a sliver, where tracing the border could lose an edge.
pub fn Silhouette.new(blocks: [Block], view: Vector) -> Silhouette {
  across = view.unit_perpendicular() else panic("the view is a unit vector")
  up = view.cross(across)
  outlines = blocks.map(block => Outline(block, across, up))

  var area = 0.0, moment = vec2(0.0, 0.0)
  for index, outline in outlines {
    var pieces: List<Polygon> = [outline.corners]
    for earlier in outlines[..index] {
      var visible = List<Polygon>()
      for piece in take pieces { earlier.cut_from(piece, edit visible) }
      pieces = visible
    }

    for piece in pieces {
      for i in 2..piece.size {
        triangle = (piece[i - 1] - piece[0]).cross(piece[i] - piece[0]) / 2
        area += triangle
        moment += (piece[0] + piece[i - 1] + piece[i]) * (triangle / 3)
      }
    }
  }

  Silhouette { area, moment: across * moment.x + up * moment.y }
}
