// Turns the path of a brush into the outline of its ink.

// Each point is this much further right for each unit that it's above the baseline.
pub const slant = 0.16

const samples_between_touches = 4

pub data Point { x: F64, y: F64 }

// A point that the brush passes through, and how thick its line is there.
pub data Touch { at: Point, thickness: F64 }

fn Point.plus(self, step: Point, times: F64) -> Point {
  Point { x: @x + step.x * times, y: @y + step.y * times }
}

pub fn Point.toward(self, other: Point, part: F64) -> Point { @plus(other.plus(self, -1.0), part) }

fn distance(from: Point, to: Point) -> F64 {
  step = to.plus(from, -1.0)
  (step.x * step.x + step.y * step.y).sqrt()
}

fn heading(from: Point, to: Point) -> Point {
  Point { x: (to.x - from.x) / distance(from, to), y: (to.y - from.y) / distance(from, to) }
}

fn heading_at(touches: [Touch], i: Int) -> Point {
  heading(touches[max(i - 1, 0)].at, touches[min(i + 1, touches.size - 1)].at)
}

fn on_curve(a: Point, b: Point, c: Point, d: Point, part: F64) -> Point {
  middle = b.toward(c, part)
  a.toward(b, part).toward(middle, part).toward(middle.toward(c.toward(d, part), part), part)
}

// Adds touches along a smooth curve through the given ones, easing the pressure between them.
fn smoothed(touches: [Touch]) -> List<Touch> {
  var path: List<Touch> = [touches[0]]
  for i in 1..touches.size {
    (from, to) = (touches[i - 1], touches[i])
    reach = distance(from.at, to.at) * 0.35
    leaving = from.at.plus(heading_at(touches, i - 1), reach)
    arriving = to.at.plus(heading_at(touches, i), -reach)
    for sample in 1..=samples_between_touches {
      part = F64(sample) / F64(samples_between_touches)
      eased = part * part * (3.0 - 2.0 * part)
      thickness = from.thickness + (to.thickness - from.thickness) * eased
      path.push(Touch { at: on_curve(from.at, leaving, arriving, to.at, part), thickness })
    }
  }

  path
}

// One edge of a stroke, and then the rounded tip at its end.
fn edge(path: [Touch]) -> List<Point> {
  var points = List<Point>()
  for i, touch in path {
    ahead = heading_at(path, i)
    (side, radius) = (Point { x: -ahead.y, y: ahead.x }, touch.thickness / 2.0)
    points.push(touch.at.plus(side, radius))
    if i == path.size - 1 {
      points.push(touch.at.plus(ahead, radius * 1.15).plus(side, radius * 0.7))
      points.push(touch.at.plus(ahead, radius * 0.75).plus(side, radius * -0.7))
    }
  }

  points
}

// The corners of a polygon around the stroke. `svg_path` rounds them off, and so stays inside it.
pub fn outline(touches: [Touch]) -> List<Point> {
  require touches.size >= 2

  path = smoothed(touches)
  edge(path) + edge(path.reversed())
}

fn Point.in_svg(self) -> Text { "{@x.to_fixed(1)} {(-@y).to_fixed(1)}" }

pub fn svg_path(corners: [Point]) -> Text {
  var path = "M{corners[corners.size - 1].toward(corners[0], 0.5).in_svg()}"
  for i, corner in corners {
    path.add("Q{corner.in_svg()} {corner.toward(corners[(i + 1) % corners.size], 0.5).in_svg()}")
  }

  "{path}Z"
}
