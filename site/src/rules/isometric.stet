// The geometry of a parcel's picture. It's seen from above the corner where x and y are greatest,
// so the first thing that's packed lies at the back.
import ./measures { Dimensions }
import ./spots { Spot }

const cos_30 = 0.866

type Corner = (Int, Int, Int)

fn project(corner: Corner) -> (F64, F64) {
  (x, y, z) = corner
  (F64(x - y) * cos_30, F64(x + y) / 2.0 - F64(z))
}

// The `points` of an SVG polygon.
pub fn polygon(corners: [Corner]) -> Text {
  corners.map(project).map(((x, y)) => "{x.to_fixed(1)},{y.to_fixed(1)}").join(" ")
}

// The sides of a block that face the viewer. `skew` is the part of an SVG matrix that lays a flat
// drawing on one.
pub table Face | skew: Literal {
  left         | "0.866 0.5 0 1"
  right        | "0.866 -0.5 0 1"
  top          | "0.866 0.5 -0.866 0.5"
}

fn Face.corners(self, spot: Spot) -> [Corner; 4] {
  (x0, y0, z0) = (spot.x, spot.y, spot.z)
  (x1, y1, z1) = (spot.x_end(), spot.y_end(), spot.z_end())
  match self {
    :left => [(x0, y1, z0), (x1, y1, z0), (x1, y1, z1), (x0, y1, z1)]
    :right => [(x1, y0, z0), (x1, y1, z0), (x1, y1, z1), (x1, y0, z1)]
    :top => [(x0, y0, z1), (x1, y0, z1), (x1, y1, z1), (x0, y1, z1)]
  }
}

pub fn Face.outline(self, spot: Spot) -> Text { polygon(@corners(spot)) }

fn Face.shorter_edge(self, size: Dimensions) -> Int {
  match self {
    :left => min(size.length, size.height)
    :right => min(size.width, size.height)
    :top => min(size.length, size.width)
  }
}

pub data Stamp { face: Face, x: F64, y: F64, side: F64 }

// Where a product's icon goes, which is in the middle of the face with the most room for it.
pub fn stamp_for(spot: Spot) -> Stamp {
  face = [Face.top, :left, :right].sorted_by(it => -it.shorter_edge(spot.size))[0]
  ends = face.corners(spot).map(project)
  Stamp {
    face,
    x: (ends[0].0 + ends[2].0) / 2.0,
    y: (ends[0].1 + ends[2].1) / 2.0,
    side: F64(face.shorter_edge(spot.size)) * 0.68,
  }
}

// The two open flaps at the back of a box.
pub fn flaps(size: Dimensions) -> [Text; 2] {
  (x, y, z) = (size.length, size.width, size.height)
  (out, tip) = (-flap_reach(size), z + flap_reach(size) / 2)
  [
    polygon([(0, 0, z), (x, 0, z), (x, out, tip), (0, out, tip)]),
    polygon([(0, 0, z), (0, y, z), (out, y, tip), (out, 0, tip)]),
  ]
}

fn flap_reach(size: Dimensions) -> Int { min(size.length, size.width) / 4 }

// The side of the smallest square that holds a box's picture.
pub fn extent(size: Dimensions) -> F64 {
  across = F64(size.length + size.width + 2 * flap_reach(size))
  max(across * cos_30, across / 2.0 + F64(size.height))
}

// A square SVG viewBox, with the box standing in the middle of its bottom edge.
pub fn frame(size: Dimensions, side: F64) -> Text {
  left = F64(size.length - size.width) * cos_30 / 2.0 - side / 2.0
  top = F64(size.length + size.width) / 2.0 - side
  [left, top, side, side].map(number => number.to_fixed(1)).join(" ")
}

// Whether `front` hides some of `back`. A block's outline is a hexagon, and two of those overlap
// if they do along each of the three directions of their edges.
fn hides(front: Spot, back: Spot) -> Bool {
  is_nearer = back.x_end() <= front.x or back.y_end() <= front.y or back.z_end() <= front.z
  is_nearer and starts_before_end(front, back) and starts_before_end(back, front)
}

fn starts_before_end(a: Spot, b: Spot) -> Bool {
  a.x - a.y_end() < b.x_end() - b.y
    and a.y - a.z_end() < b.y_end() - b.z
    and a.z - a.x_end() < b.z_end() - b.x
}

// The positions of the spots, from back to front. Three long things can each hide the next in a
// ring, and then no order is right, so this takes the one that hides the fewest.
pub fn painting_order(spots: [Spot]) -> List<Int> {
  var hidden_by = spots.map(front => Int(spots.count(back => hides(front, back))))
  var waiting = List.filled_by(spots.size, i => Int(i)), order = List<Int>()
  loop {
    next = copy (waiting.min_by(i => hidden_by[i]) else return order)
    waiting.retain(i => i != next)
    order.push(next)
    for i in waiting {
      if hides(spots[i], spots[next]) { hidden_by[i] -= 1 }
    }
  }
}
