// The slow and obvious answer, from testing every pair. It solves each pair's equations, and uses
// nothing of the package's but the record that holds a segment.
import big
import crossings { Point, Segment }

// The point `(x / scale, y / scale)`, in lowest terms and with a positive scale.
pub data Spot { x: i128, y: i128, scale: i128 }

pub type Shared = nothing_at_all | spot(Spot) | stretch(Point, Point)

fn gcd(a: i128, b: i128) -> i128 {
  if b == 0 { a.abs() } else { gcd(b, a % b) }
}

fn spot_at(x: i128, y: i128, scale: i128) -> Spot {
  divisor = gcd(gcd(x, y), scale) * scale.sign()
  Spot { x: x / divisor, y: y / divisor, scale: scale / divisor }
}

pub fn spot_of(point: Point) -> Spot { spot_at(point.x, point.y, 1) }

fn ratio_text(n: i128, scale: i128) -> Text {
  divisor = gcd(n, scale)
  if divisor == scale { "{n / scale}" } else { "{n / divisor}/{scale / divisor}" }
}

pub fn spot_text(spot: Spot) -> Text {
  "({ratio_text(spot.x, spot.scale)}, {ratio_text(spot.y, spot.scale)})"
}

fn wide(n: i128) -> big.Integer {
  big.Integer.from_int(Int(n >> 40)).shl(40).add_int(Int(n & 0xff_ffff_ffff))
}

pub fn is_before(a: Spot, b: Spot) -> Bool {
  by_x = wide(a.x).mul(wide(b.scale)).compare(wide(b.x).mul(wide(a.scale)))
  by_x < 0 or (by_x == 0 and wide(a.y).mul(wide(b.scale)).compare(wide(b.y).mul(wide(a.scale))) < 0)
}

fn is_between(n: i128, a: i128, b: i128) -> Bool { min(a, b) <= n <= max(a, b) }

pub fn holds(segment: Segment<Int>, spot: Spot) -> Bool {
  (p, q, scale) = (segment.start, segment.end, spot.scale)
  is_between(spot.x, scale * p.x, scale * q.x)
    and is_between(spot.y, scale * p.y, scale * q.y)
    and (spot.y - scale * p.y) * (q.x - p.x) == (spot.x - scale * p.x) * (q.y - p.y)
}

fn ends_at(segment: Segment<Int>, spot: Spot) -> Bool {
  spot.scale == 1 and (spot_of(segment.start) == spot or spot_of(segment.end) == spot)
}

pub fn shared_by(a: Segment<Int>, b: Segment<Int>) -> Shared {
  (rx, ry) = (i128(a.end.x - a.start.x), i128(a.end.y - a.start.y))
  (sx, sy) = (i128(b.end.x - b.start.x), i128(b.end.y - b.start.y))
  scale = rx * sy - ry * sx
  if scale != 0 {
    t = sy * (b.start.x - a.start.x) - sx * (b.start.y - a.start.y)
    u = ry * (b.start.x - a.start.x) - rx * (b.start.y - a.start.y)
    if not is_between(t, 0, scale) or not is_between(u, 0, scale) { return :nothing_at_all }
    return :spot(spot_at(scale * a.start.x + t * rx, scale * a.start.y + t * ry, scale))
  }

  ends = [a.start, a.end, b.start, b.end].filter(p => holds(a, spot_of(p)) and holds(b, spot_of(p)))
  first = ends.min() else return :nothing_at_all
  last = ends.max() else return :nothing_at_all
  if first == last { :spot(spot_of(first)) } else { :stretch(first, last) }
}

// Describes each meeting by its kind, its point and its labels, with brackets on those that end.
pub fn meetings(segments: [Segment<Int>]) -> List<Text> {
  var spots = Set<Spot>(), crossed = Set<Spot>()
  for i, a in segments {
    for b in segments[i + 1..] {
      :spot(spot) = shared_by(a, b) else continue
      spots.add(spot)
      if not ends_at(a, spot) and not ends_at(b, spot) { crossed.add(spot) }
    }
  }

  var in_order = spots.keys()
  in_order.sort_with(is_before)
  in_order.map(spot => {
    names = segments
      .filter(it => holds(it, spot))
      .map(it => if ends_at(it, spot) { "[{it.label}]" } else { "{it.label}" })
    "{if crossed.has(spot) { "crossing" } else { "touch" }} {spot_text(spot)} {names.join(" ")}"
  })
}

// Describes each stretch by its ends and its labels. It cuts each segment wherever one of the
// segments that overlap it starts or ends, and keeps the pieces that are shared.
pub fn stretches(segments: [Segment<Int>]) -> List<Text> {
  var pieces = Set<(Point, Point, List<Int>)>()
  for a in segments {
    var cuts = Set<Point>()
    for b in segments {
      if shared_by(a, b) is :stretch(first, last) { cuts.extend([first, last]) }
    }

    in_order = cuts.keys().sorted()
    for i in 1..in_order.size {
      (first, last) = (in_order[i - 1], in_order[i])
      sharers = segments.filter(it => holds(it, spot_of(first)) and holds(it, spot_of(last)))
      if sharers.size > 1 { pieces.add((first, last, sharers.map(it => it.label))) }
    }
  }

  pieces.keys().sorted().map(((first, last, labels)) => "{first} {last} {labels}")
}

// Describes each pair that meets by its labels and by what the two share.
pub fn pairs(segments: [Segment<Int>], with_joints: Bool) -> List<Text> {
  var lines = List<Text>()
  for i, a in segments {
    for b in segments[i + 1..] {
      how = match shared_by(a, b) {
        :nothing_at_all => continue
        :spot(spot) if not with_joints and ends_at(a, spot) and ends_at(b, spot) => continue
        :spot(spot) if ends_at(a, spot) or ends_at(b, spot) => "touch at {spot_text(spot)}"
        :spot(spot) => "crossing at {spot_text(spot)}"
        :stretch(first, last) => "overlap from {first} to {last}"
      }

      lines.push("{a.label} {b.label} {how}")
    }
  }

  lines
}
