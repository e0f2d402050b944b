// Where the web's keys and arrows go. The space bar is in the middle, the target's letters are in a
// ring round it, and the other letters are on the rim. All of it depends only on the target, so
// nothing moves as words come and go.
import ./pairs { Key, Pair, distinct, space }
import ./point { Point, on_ellipse }

pub const half_width = 260.0
pub const half_height = 220.0

pub type Ring = hub | inner | rim

pub data Node { key letter: Key, ring: Ring, center: Point }

pub table radius_of(ring: Ring) -> F64 {
  :hub   => 27.0
  :inner => 17.5
  :rim   => 12.0
}

pub fn nodes_for(target: Str) -> List<Node> {
  inner = distinct(target.bytes).filter(letter => letter != space)
  rim = "ABCDEFGHIJKLMNOPQRSTUVWXYZ".bytes.filter(letter => not inner.has(letter))

  // A crowded ring is made wider, to leave room for arrows between neighbors.
  spread = if inner.size > 10 { 0.72 } else { 0.62 }

  var nodes: List<Node> = [Node { letter: space, ring: :hub, center: Point {} }]
  for i, letter in inner {
    center = on_ellipse(F64(i) / F64(inner.size), half_width * spread, half_height * spread)
    nodes.push(Node { letter, ring: :inner, center })
  }

  for i, letter in rim {
    center = on_ellipse((F64(i) + 0.5) / F64(rim.size), half_width - 18.0, half_height - 16.0)
    nodes.push(Node { letter, ring: :rim, center })
  }

  nodes
}

// A cubic Bézier curve, from the edge of one key to the edge of another.
pub data Curve { start: Point, leaving: Point, arriving: Point, end: Point }

pub fn Curve.at(self, share: F64) -> Point {
  middle = @leaving.mix(@arriving, share)
  early = @start.mix(@leaving, share).mix(middle, share)
  late = middle.mix(@arriving.mix(@end, share), share)
  early.mix(late, share)
}

// How far an arrow may bow to its right, as a share of its length, in order of preference. No bend
// is the opposite of another, so the arrows from A to B and from B to A never coincide.
const bends = [0.1, -0.18, 0.26, -0.34, 0.42]

// How much room an arrow should leave as it passes a key.
const elbow_room = 9.0

pub fn curve_for(pair: Pair, nodes: [Node]) -> Curve {
  (from, to) = (node_of(pair.from, nodes), node_of(pair.to, nodes))
  others = nodes.filter(node => node != from and node != to)
  if pair.from == pair.to { return roomiest_loop(from, others) }

  var best = bowed(from, to, bends[0])
  for bend in bends[1..] {
    room = room_round(best, others)
    if room >= elbow_room { break }
    curve = bowed(from, to, bend)
    if room_round(curve, others) > room { best = curve }
  }

  best
}

fn node_of(letter: Key, nodes: [Node]) -> Node {
  nodes.first_where(node => node.letter == letter) else panic("every key has a node")
}

fn bowed(from: Node, to: Node, bend: F64) -> Curve {
  length = from.center.distance_to(to.center)
  apex = from.center.toward(to.center, length / 2.0, right: length * bend)
  start = from.center.toward(apex, radius_of(from.ring))
  end = to.center.toward(apex, radius_of(to.ring) + 2.0)
  Curve { start, leaving: start.mix(apex, 0.67), arriving: end.mix(apex, 0.67), end }
}

// A doubled letter's loop points away from the hub if it can, and otherwise wherever there's room.
fn roomiest_loop(node: Node, others: [Node]) -> Curve {
  away = Point {}.mix(node.center, 2.0)
  var best = loop_at(node, away)
  for hour in 0..12 {
    curve = loop_at(node, on_ellipse(F64(hour) / 12.0, 1000.0, 1000.0))
    if room_round(curve, others) > room_round(best, others) { best = curve }
  }

  best
}

fn loop_at(node: Node, facing: Point) -> Curve {
  radius = radius_of(node.ring)
  leaving = node.center.toward(facing, radius + 36.0, right: -27.0)
  arriving = node.center.toward(facing, radius + 36.0, right: 27.0)
  start = node.center.toward(leaving, radius)
  Curve { start, leaving, arriving, end: node.center.toward(arriving, radius + 2.0) }
}

// The nearest that the curve comes to one of these keys, or to the edge of the drawing.
fn room_round(curve: Curve, nodes: [Node]) -> F64 {
  var room = elbow_room
  for step in 1..20 {
    point = curve.at(F64(step) / 20.0)
    room = min(room, min(half_width - point.x.abs(), half_height - point.y.abs()))
    for node in nodes {
      room = min(room, point.distance_to(node.center) - radius_of(node.ring))
    }
  }

  room
}
