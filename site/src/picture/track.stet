// The line that a beam is drawn along.
import ../rules/beam { Beam }
import ../rules/grid { Heading, Ray, opposite }
import ./ground { center_of }
import ./paint { Point }
import ./pieces { to_the_right }

// There's a point for each ray of the beam's path, and one more for where it ends.
pub data Track { points: List<Point> }

pub fn Track.of(beams: [Beam], beam: Int) -> Track {
  path = beams[beam].path
  shift = sideways_shift(beams, beam)
  var points: List<Point> = [center_of(path[0].cell)]
  for i in 1..path.size {
    points.push(center_of(path[i].cell) + corner(path[i - 1].heading, path[i].heading) * shift)
  }

  last = path[path.size - 1]
  points.push(center_of(last.cell.toward(last.heading)) + to_the_right(last.heading) * shift)
  Track { points }
}

// Light that shares a lane keeps to the right, as traffic does, so that all of it can be seen.
fn sideways_shift(beams: [Beam], beam: Int) -> F64 {
  path = beams[beam].path
  meets_oncoming = path.any(ray => beams.any(other => other.path.has(oncoming(ray))))
  alongside = beams[..beam].count(other => path.any(ray => other.path.has(ray)))
  (if meets_oncoming { 7.0 } else { 0.0 }) + 9.0 * F64(alongside)
}

fn oncoming(ray: Ray) -> Ray {
  Ray { cell: ray.cell.toward(ray.heading), heading: opposite(ray.heading) }
}

fn corner(before: Heading, after: Heading) -> Point {
  if before == after { to_the_right(after) } else { to_the_right(before) + to_the_right(after) }
}

// Distances along a track are in cells.
pub fn Track.length(self) -> F64 { F64(@points.size - 1) }

fn Track.segment_at(self, distance: F64) -> Int {
  distance.floor().to_int_clamped(0, @points.size - 2)
}

pub fn Track.point_at(self, distance: F64) -> Point {
  i = @segment_at(distance)
  @points[i] + (@points[i + 1] - @points[i]) * (distance - F64(i)).clamp(0.0, 1.0)
}

pub fn Track.up_to(self, distance: F64) -> List<Point> {
  @points[..@segment_at(distance) + 1] + [@point_at(distance)]
}
