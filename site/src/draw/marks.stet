// A turquoise line under each refuge. It's bold, since a refuge may be a sliver that the tint can't
// show. The crabs are drawn over it, and then a thread of it over them, so that a heap can't hide
// it.
import shading { Quad, Rgba, Vec2, vec2 }
import ../life/slab
import ../life/survey
import ../life/world { World }
import ./light { Light }
import ./shapes
import ./tint { Lens }

pub data Mark { from: Vec2, to: Vec2, radius: F32 }

data Point { at: Vec2, is_on_floor: Bool }

pub fn gather(seen: World, lens: Lens) -> List<Mark> {
  if lens != :refuges { return [] }
  spots = survey.signs(seen).flat_map(sign => survey.refuge_bottoms(seen.coast, sign.pool))
  points = spots.map(spot => {
    floor = slab.to_cells(seen.coast.columns[spot.column].floor)
    Point {
      at: vec2(slab.middle_of(spot.column), max(F32(spot.row), floor)),
      is_on_floor: F32(spot.row) <= floor,
    }
  })

  // Each is joined to the next, and one that's alone is a larger dot.
  points.map(point => {
    near = points.filter(other => are_joined(point, other))
    next = near.first_where(other => other.at.x > point.at.x) else point
    Mark { from: point.at, to: next.at, radius: if near.is_empty() { 0.5 } else { 0.33 } }
  })
}

fn are_joined(a: Point, b: Point) -> Bool {
  (a.at.x - b.at.x).abs() == 1
    and ((a.is_on_floor and b.is_on_floor) or (a.at.y - b.at.y).abs() < 2)
}

pub fn Mark.thread(self) -> Mark { Mark { ..self, radius: 0.11 } }

pub fn Mark.quad(self) -> Quad { Quad.square(@from, (@to - @from).length() + 1) }

pub fn Mark.color_at(self, point: Vec2, glow: Light) -> Rgba {
  tint.refuge.with_alpha(glow.cover((shapes.stroke(point, @from, @to) - @radius) * 2))
}
