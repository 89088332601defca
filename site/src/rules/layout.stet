// Where each dog goes in the web. Distances are in cells, and a cell has room for one dog.
import ./dog { DogId }

const full_turn = 6.283185307179586
const smallest_ring = 1.6
const gap_in_ring = 1.1
const gap_between_rings = 1.2

// How much wider than tall the web would like to be.
const shape = 1.5

// Any more than this would make a single ring mostly empty space.
const most_in_one_ring = 20

pub data Point { x: F64, y: F64 }

// The spots are measured from the middle.
pub data Layout { spots: Map<DogId, Point>, width: F64, height: F64 }

// Puts one dog in the middle, the `near` ones in a ring round it, and the `far` ones outside that.
pub fn around(center: DogId, near: [DogId], far: [DogId]) -> Layout {
  radius = radius_for(near.size)
  outside = outskirts(far.size, radius + gap_between_rings)
  seat([center] + near + far, [Point { x: 0.0, y: 0.0 }] + ring(near.size, radius) + outside)
}

// Puts the dogs clockwise round an empty middle.
pub fn overview(dogs: [DogId]) -> Layout {
  if dogs.size <= most_in_one_ring { return seat(dogs, ring(dogs.size, radius_for(dogs.size))) }
  seat(dogs, outskirts(dogs.size, radius_for(most_in_one_ring) - gap_between_rings))
}

// A dog's place, in percent of the web's width and height from its top left corner.
pub fn Layout.percent(self, id: DogId) -> Point {
  spot = @spots[id]
  Point { x: 50.0 + 100.0 * spot.x / @width, y: 50.0 + 100.0 * spot.y / @height }
}

fn seat(dogs: [DogId], points: [Point]) -> Layout {
  var layout = Layout { spots: Map(), width: 5.5, height: 4.3 }
  for i, point in points {
    layout.spots[dogs[i]] = point
    layout.width = max(layout.width, 2.0 * point.x.abs() + gap_in_ring)
    layout.height = max(layout.height, 2.0 * point.y.abs() + gap_in_ring)
  }

  layout
}

fn radius_for(count: Int) -> F64 { max(smallest_ring, F64(count) * gap_in_ring / full_turn) }

fn ring(count: Int, radius: F64) -> List<Point> {
  List.filled_by(count, i => {
    angle = full_turn * (F64(i) + 0.5) / F64(max(count, 2))
    Point { x: radius * angle.sin(), y: -radius * angle.cos() }
  })
}

// Takes places from wider and wider rings, preferring those that keep the web small, and returns
// them in clockwise order.
fn outskirts(count: Int, first_radius: F64) -> List<Point> {
  var points = List<Point>(), radius = first_radius
  while points.size < 2 * count {
    // A multiple of four keeps the ring symmetrical.
    quarter = (full_turn * radius / gap_in_ring / 4.0).floor().to_int_clamped(1, 10_000)
    points += ring(4 * quarter, radius)
    radius += gap_between_rings
  }

  points.sort_with((a, b) => a.reach() < b.reach())
  points.truncate(count)
  points.sort_with((a, b) => a.x.atan2(a.y) > b.x.atan2(b.y))
  points
}

fn Point.reach(self) -> F64 { max(@x.abs() / shape, @y.abs()) }
