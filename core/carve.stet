// Cuts a polygon into bands at given levels.
//
// The boundary is broken into chains wherever it meets a cut. On each side of each cut, the first
// chain to arrive is then joined to the first to depart, and so on along it. Each corner's place
// among the cuts is decided once, so arrivals and departures match whatever rounding does.

import math
import ./assemble { assemble }
import ./shape { Point, Polygon, Ring, Segment, triangle_area, turn }
import ./sweep { Boundary, Span, Station, Sweep }

// Band i lies between cuts i and i + 1. A cut's segments are the parts of it inside the polygon.
pub data Carving {
  bands: List<List<Polygon>>,
  segments: List<List<Segment>>,
  // The area that was lost or added by taking parts of the boundary to be on a cut.
  flattened: F64,
  // About how much area a fan's cut, bent by rounded angles, may have taken from beyond an edge.
  strayed: F64,
}

// Where something is among the cuts: 2i is on cut i, and 2i + 1 is in band i.
type Slot = Int

// A part of the boundary within one band.
type Chain { band: Int, points: List<Point> = [], next: Int = 0 }

// A point where the boundary meets a cut. `ahead` orders points whose distances from a far pivot
// round to the same `along`.
data Node { cut: Int, along: F64, ahead: F64, point: Point }

// Where a chain starts or stops. From there it lies `toward` a point, on one side of the cut.
data End { chain: Int, node: Node, is_left: Bool, toward: Point }

// The work on one face.
type Carver {
  sweep: Sweep,
  levels: [F64],
  chains: List<Chain> = [],
  nodes: List<Node> = [],
  arrivals: List<End> = [],
  departures: List<End> = [],
  left_out: List<(Node, Node)> = [],
}

// The levels rise, and the whole boundary is between the first and the last.
pub fn carve(boundary: Boundary, levels: [F64]) -> Carving {
  claim result.bands.size == levels.size - 1 and result.segments.size == levels.size
  claim every parts in result.segments { is_in_order(boundary.sweep, parts) }

  var bands = List.filled(levels.size - 1, List<Polygon>())
  var segments = List.filled(levels.size, List<Segment>()), flattened = 0.0, strayed = 0.0
  for tracks in boundary.tracks.chunks_by(track => track.face) {
    var carver = Carver { sweep: boundary.sweep, levels }
    for track in tracks { carver.follow(boundary.spans[track.first..track.end]) }
    carver.join_chains(edit segments)
    if bands.size == 1 {
      // A band that has everything is left whole, where a fan would slit it along its start.
      bands[0].append(assemble(tracks.map(track => boundary.corners(track))))
    } else {
      for band, walks in carver.walks_by_band() { bands[band].append(assemble(walks)) }
      flattened += carver.flattened_area()
      strayed = max(strayed, carver.strayed_area())
    }
  }

  for edit parts in segments { parts.sort_by(segment => boundary.sweep.along(segment.from)) }
  if boundary.sweep.motion is :swing { segments[levels.size - 1] = segments[0] }
  Carving { bands, segments, flattened, strayed }
}

// Each segment starts no earlier along its cut than the one before.
pub spec fn is_in_order(sweep: Sweep, segments: [Segment]) -> Bool {
  every i in 1..segments.size {
    not (sweep.along(segments[i].from) < sweep.along(segments[i - 1].from))
  }
}

fn is_on_cut(slot: Slot) -> Bool { slot % 2 == 0 }

fn Carver.slot(self, station: Station) -> Slot {
  band = @levels[1..].partition_point(level => level < station.level)
  (below, above) = (station.level - @levels[band], @levels[band + 1] - station.level)
  if min(below, above) > station.slack { return 2 * band + 1 }
  if below <= above { 2 * band } else { 2 * band + 2 }
}

// Breaks a closed walk into chains. The parts that lie along a cut are left out, and come back when
// the chains are joined.
fn Carver.follow(edit self, spans: [Span]) {
  head = @chains.size
  start = @slot(spans[0].from)
  if not is_on_cut(start) { @chains.push(Chain { band: start / 2 }) }

  for span in spans {
    (from, to) = (@slot(span.from), @slot(span.to))
    step = (to - from).sign()
    if not is_on_cut(from) {
      @add_point(span.from.point)
    } else if step == 0 {
      node = @add_node(from, span.from.point)
      @left_out.push((node, @node_at(to, span.to.point)))
    } else {
      @depart(from, span.from.point, step, span)
    }

    var slot = from
    while slot != to {
      slot += step
      if not is_on_cut(slot) { continue }

      point = if slot == to { span.to.point } else { @sweep.crossing(span, @levels[slot / 2]) }
      @arrive(slot, point, step, span)
      if slot != to { @depart(slot, point, step, span) }
    }
  }

  if not is_on_cut(start) { @chains[@chains.size - 1].next = head }
}

fn Carver.add_point(edit self, point: Point) { @chains[@chains.size - 1].points.push(point) }

fn Carver.node_at(self, slot: Slot, point: Point) -> Node {
  // A fan's last cut is its first again, or else one of the two is in a gap and has no nodes.
  cut = if @sweep.motion is :swing { slot / 2 % (@levels.size - 1) } else { slot / 2 }
  ahead = if @sweep.motion is :swing { @sweep.line_at(@levels[cut]).1.dot(point) } else { 0.0 }
  Node { cut, along: @sweep.along(point), ahead, point }
}

fn Carver.add_node(edit self, slot: Slot, point: Point) -> Node {
  node = @node_at(slot, point)
  @nodes.push(node)
  node
}

// Starts a chain on a cut. `step` is 1 if the span's level is rising, and -1 if it's falling.
fn Carver.depart(edit self, slot: Slot, point: Point, step: Int, span: Span) {
  node = @add_node(slot, point)
  @departures.push(End { chain: @chains.size, node, is_left: step > 0, toward: span.to.point })
  @chains.push(Chain { band: (slot + step) / 2, points: [point] })
}

// Stops the latest chain on a cut.
fn Carver.arrive(edit self, slot: Slot, point: Point, step: Int, span: Span) {
  node = @add_node(slot, point)
  @arrivals.push(End { chain: @chains.size - 1, node, is_left: step < 0, toward: span.from.point })
  @add_point(point)
}

fn Node.is_before(self, other: Node) -> Bool {
  (@cut, @along, @ahead, @point.x, @point.y)
    < (other.cut, other.along, other.ahead, other.point.x, other.point.y)
}

// Where rings touch on a cut, several chains share a node. They're ordered by how far back they
// lean along the cut.
fn End.is_before(self, other: End) -> Bool {
  if @is_left != other.is_left { return other.is_left }
  if @node != other.node { return @node.is_before(other.node) }
  turn(@node.point, @toward, other.toward) == if @is_left { -1 } else { 1 }
}

// Joins each chain to the next by way of the nodes between them, so that the pieces on both sides
// of a cut have the same corners there. A part with a piece on both sides is a segment.
fn Carver.join_chains(edit self, edit segments: [List<Segment>]) {
  @nodes.sort_with((a, b) => a.is_before(b))
  @nodes.dedup()
  @arrivals.sort_with((a, b) => a.is_before(b))
  @departures.sort_with((a, b) => a.is_before(b))

  // These say whether there's a piece beside the cut from each node to the next.
  var has_left = List.filled(@nodes.size, false), has_right = List.filled(@nodes.size, false)
  for i, arrival in @arrivals {
    departure = @departures[i]
    (from, to) = (@place_of(arrival.node), @place_of(departure.node))

    edit chain = @chains[arrival.chain]
    chain.next = departure.chain
    if arrival.is_left {
      for at in from..to { has_left[at] = true }
    } else {
      for at in to..from { has_right[at] = true }
    }

    for at in from + 1..to { chain.points.push(@nodes[at].point) }
    for at in reverse to + 1..from { chain.points.push(@nodes[at].point) }
  }

  for at, node in @nodes {
    if has_left[at] and has_right[at] {
      segments[node.cut].push(Segment { from: node.point, to: @nodes[at + 1].point })
    }
  }
}

// The nodes have to be in order.
fn Carver.place_of(self, node: Node) -> Int {
  @nodes.partition_point(other => other.is_before(node))
}

// A span that was left out comes back as the path through the nodes between its ends. Returns the
// area between the spans and those paths, without signs, so that a filled hole can't hide a lost
// island. The chains have to be joined.
fn Carver.flattened_area(self) -> F64 {
  places = @left_out.map(((from, to)) => (@place_of(from), @place_of(to)))
  detours = places.filter(((from, to)) => (to - from).abs() > 1)
  if detours.is_empty() { return 0.0 }

  var path_areas: List<F64> = [0.0]
  for at in 1..@nodes.size { path_areas.push(path_areas[at - 1] + @step_area(at - 1, at)) }

  math.sum_of(detours, ((from, to)) => {
    (path_areas[to] - path_areas[from] - @step_area(from, to)).abs()
  })
}

// Returns the signed area of the triangle that two nodes make with the first node of `to`'s cut.
fn Carver.step_area(self, from: Int, to: Int) -> F64 {
  first = @nodes.partition_point(node => node.cut < @nodes[to].cut)
  triangle_area(@nodes[first].point, @nodes[from].point, @nodes[to].point)
}

// A cut can only stray across an edge if it bends, and passes close to one. The chains have to be
// joined.
fn Carver.strayed_area(self) -> F64 {
  if @sweep.motion is :slide { return 0.0 }
  bend = @largest_bend()
  if bend == 0.0 { 0.0 } else { min(bend, @largest_graze()) }
}

// Returns the largest triangle of three successive nodes on a cut.
fn Carver.largest_bend(self) -> F64 {
  var largest = 0.0
  for at in 2..@nodes.size {
    (a, b, c) = (@nodes[at - 2], @nodes[at - 1], @nodes[at])
    if a.cut == c.cut {
      largest = max(largest, triangle_area(a.point, b.point, c.point).abs())
    }
  }

  largest
}

// Returns the largest triangle between a span that meets a fan's cut and a neighboring node that's
// within rounding of its line.
fn Carver.largest_graze(self) -> F64 {
  var largest = 0.0
  for end in @arrivals + @departures {
    (at, length) = (@place_of(end.node), (end.toward - end.node.point).length())
    for node in @nodes[max(at - 1, 0)..].first_items(3) {
      area = triangle_area(node.point, end.node.point, end.toward).abs()
      is_grazed = area <= length * @sweep.sideways_grain(node.along)
      if node.cut == end.node.cut and is_grazed { largest = max(largest, area) }
    }
  }

  largest
}

fn Carver.walks_by_band(self) -> Map<Int, List<Ring>> {
  var walks = Map<Int, List<Ring>>(), is_walked = List.filled(@chains.size, false)
  for first, chain in @chains {
    var walk = List<Point>(), at = first
    while not is_walked[at] {
      is_walked[at] = true
      walk.extend(@chains[at].points)
      at = @chains[at].next
    }

    if not walk.is_empty() { walks.get_or_insert(chain.band, []).push(walk) }
  }

  walks
}
