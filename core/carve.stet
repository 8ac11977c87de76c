// Cuts a polygon into bands at given levels.
//
// The boundary is broken into chains wherever it meets a cut. On each side of each cut, the first
// chain to arrive is then joined to the first to depart, and so on along it. Each corner's place
// among the cuts is decided once, so arrivals and departures match whatever rounding does.

import ./assemble { assemble }
import ./shape { Point, Polygon, Ring, Segment, turn }
import ./sweep { Boundary, Span, Station, Sweep }

// Band i lies between cuts i and i + 1. A cut's segments are the parts of it inside the polygon.
pub data Carving { bands: List<List<Polygon>>, segments: List<List<Segment>> }

// Where something is among the cuts: 2i is on cut i, and 2i + 1 is in band i.
type Slot = Int

// A part of the boundary within one band.
type Chain { band: Int, points: List<Point> = [], next: Int = 0 }

// A point where the boundary meets a cut.
data Node { cut: Int, along: F64, point: Point }

// Where a chain starts or stops. From there it lies `toward` a point, on one side of the cut.
data End { chain: Int, node: Node, is_left: Bool, toward: Point }

// The work on one face.
type Carver {
  sweep: Sweep,
  levels: [F64],
  chains: List<Chain> = [],
  nodes: List<Node> = [],
  arrivals: List<End> = [],
  departures: List<End> = [],
}

// The levels rise, and the whole boundary is between the first and the last.
pub fn carve(boundary: Boundary, levels: [F64]) -> Carving {
  claim result.bands.size == levels.size - 1 and result.segments.size == levels.size
  claim every parts in result.segments { is_in_order(boundary.sweep, parts) }

  var bands = List.filled(levels.size - 1, List<Polygon>())
  var segments = List.filled(levels.size, List<Segment>())
  for tracks in boundary.tracks.chunks_by(track => track.face) {
    var carver = Carver { sweep: boundary.sweep, levels }
    for track in tracks { carver.follow(boundary.spans[track.first..track.end]) }
    carver.join_chains(edit segments)
    if bands.size == 1 {
      // A band that has everything is left whole, where a fan would slit it along its start.
      bands[0].append(assemble(tracks.map(track => boundary.corners(track))))
    } else {
      for band, walks in carver.walks_by_band() { bands[band].append(assemble(walks)) }
    }
  }

  for edit parts in segments { parts.sort_by(segment => boundary.sweep.along(segment.from)) }
  if boundary.sweep.motion is :swing { segments[levels.size - 1] = segments[0] }
  Carving { bands, segments }
}

// Each segment starts no earlier along its cut than the one before.
pub spec fn is_in_order(sweep: Sweep, segments: [Segment]) -> Bool {
  every i in 1..segments.size {
    not (sweep.along(segments[i].from) < sweep.along(segments[i - 1].from))
  }
}

fn is_on_cut(slot: Slot) -> Bool { slot % 2 == 0 }

fn Carver.slot(self, station: Station) -> Slot {
  band = @levels[1..].partition_point(level => level < station.level)
  (below, above) = (station.level - @levels[band], @levels[band + 1] - station.level)
  if min(below, above) > station.slack { return 2 * band + 1 }
  if below <= above { 2 * band } else { 2 * band + 2 }
}

// Breaks a closed walk into chains. The parts that lie along a cut are left out, and come back when
// the chains are joined.
fn Carver.follow(edit self, spans: [Span]) {
  head = @chains.size
  start = @slot(spans[0].from)
  if not is_on_cut(start) { @chains.push(Chain { band: start / 2 }) }

  for span in spans {
    (from, to) = (@slot(span.from), @slot(span.to))
    step = (to - from).sign()
    if not is_on_cut(from) {
      @add_point(span.from.point)
    } else if step == 0 {
      _ = @add_node(from, span.from.point)
    } else {
      @depart(from, span.from.point, step, span)
    }

    var slot = from
    while slot != to {
      slot += step
      if not is_on_cut(slot) { continue }

      point = if slot == to { span.to.point } else { @sweep.crossing(span, @levels[slot / 2]) }
      @arrive(slot, point, step, span)
      if slot != to { @depart(slot, point, step, span) }
    }
  }

  if not is_on_cut(start) { @chains[@chains.size - 1].next = head }
}

fn Carver.add_point(edit self, point: Point) { @chains[@chains.size - 1].points.push(point) }

fn Carver.add_node(edit self, slot: Slot, point: Point) -> Node {
  // A fan's last cut is its first again, or else one of the two is in a gap and has no nodes.
  cut = if @sweep.motion is :swing { slot / 2 % (@levels.size - 1) } else { slot / 2 }
  node = Node { cut, along: @sweep.along(point), point }
  @nodes.push(node)
  node
}

// Starts a chain on a cut. `step` is 1 if the span's level is rising, and -1 if it's falling.
fn Carver.depart(edit self, slot: Slot, point: Point, step: Int, span: Span) {
  node = @add_node(slot, point)
  @departures.push(End { chain: @chains.size, node, is_left: step > 0, toward: span.to.point })
  @chains.push(Chain { band: (slot + step) / 2, points: [point] })
}

// Stops the latest chain on a cut.
fn Carver.arrive(edit self, slot: Slot, point: Point, step: Int, span: Span) {
  node = @add_node(slot, point)
  @arrivals.push(End { chain: @chains.size - 1, node, is_left: step < 0, toward: span.from.point })
  @add_point(point)
}

fn Node.is_before(self, other: Node) -> Bool {
  (@cut, @along, @point.x, @point.y) < (other.cut, other.along, other.point.x, other.point.y)
}

// Where rings touch on a cut, several chains share a node. They're ordered by how far back they
// lean along the cut.
fn End.is_before(self, other: End) -> Bool {
  if @is_left != other.is_left { return other.is_left }
  if @node != other.node { return @node.is_before(other.node) }
  turn(@node.point, @toward, other.toward) == if @is_left { -1 } else { 1 }
}

// Joins each chain to the next by way of the nodes between them, so that the pieces on both sides
// of a cut have the same corners there. A stretch with a piece on both sides is a segment.
fn Carver.join_chains(edit self, edit segments: [List<Segment>]) {
  @nodes.sort_with((a, b) => a.is_before(b))
  @nodes.dedup()
  @arrivals.sort_with((a, b) => a.is_before(b))
  @departures.sort_with((a, b) => a.is_before(b))

  // These say whether there's a piece beside the stretch from each node to the next.
  var has_left = List.filled(@nodes.size, false), has_right = List.filled(@nodes.size, false)
  for i, arrival in @arrivals {
    departure = @departures[i]
    from = @nodes.partition_point(node => node.is_before(arrival.node))
    to = @nodes.partition_point(node => node.is_before(departure.node))

    edit chain = @chains[arrival.chain]
    chain.next = departure.chain
    if arrival.is_left {
      for at in from..to { has_left[at] = true }
    } else {
      for at in to..from { has_right[at] = true }
    }

    for at in from + 1..to { chain.points.push(@nodes[at].point) }
    for at in reverse to + 1..from { chain.points.push(@nodes[at].point) }
  }

  for at, node in @nodes {
    if has_left[at] and has_right[at] {
      segments[node.cut].push(Segment { from: node.point, to: @nodes[at + 1].point })
    }
  }
}

fn Carver.walks_by_band(self) -> Map<Int, List<Ring>> {
  var walks = Map<Int, List<Ring>>(), is_walked = List.filled(@chains.size, false)
  for first, chain in @chains {
    var walk = List<Point>(), at = first
    while not is_walked[at] {
      is_walked[at] = true
      walk.extend(@chains[at].points)
      at = @chains[at].next
    }

    if not walk.is_empty() { walks.get_or_insert(chain.band, []).push(walk) }
  }

  walks
}
