// Lays zones over ground, to find what it's worth.
//
// A vertical line moves from left to right, and keeps the strands that it crosses in order. Each
// knows what covers the space just above it. Strands only start, end or trade places with a
// neighbor, so those covers stay consistent even where many edges meet or run along each other.

import ./ladder { Ladder }
import ./shape { Point, Polygon }
import ./strands { Change, Edge, Layer, Strands }
import ./wide { Wide }
import ./zones { Cover, Zone, rate_under }

// A trapezoid of ground at one rate, with vertical sides. Its corners go counterclockwise from the
// lower left. They're rounded, so `value` is more exact than they are.
pub data Patch { corners: [Point; 4], rate: F64, value: F64 }

pub fn Patch.area(self) -> F64 {
  [a, b, c, d] = @corners
  (b.x - a.x) * ((d.y - a.y) + (c.y - b.y)) / 2.0
}

// Splits a polygon's ground into patches.
pub fn find_patches(parts: [Polygon], zones: [Zone]) -> List<Patch> {
  overlay([copy parts], zones, patches: some([])).patches else panic("it was given a list")
}

// Returns the value of each owner's ground.
pub fn appraise(holdings: [List<Polygon>], zones: [Zone]) -> List<F64> {
  claim result.size == holdings.size

  values = overlay(holdings, zones, patches: none).values
  List.filled_by(holdings.size, owner => values[owner].high)
}

data Ground { owner: Int, rate: F64 }

// `edge` is the one that the line crosses, or -1. The covers and `ground` are of the space just
// above it. If it's a border, the patch above it began at x = `since`.
type Strand {
  layer: Layer,
  edge: Int = -1,
  zones: Cover = Cover.new(),
  owners: Cover = Cover.new(),
  ground: Ground? = none,
  since: Wide = Wide(0.0),
}

// Where the strands of two edges have to trade places, if they're still neighbors.
data Crossing { x: Wide, lower: Int, upper: Int }

// `borders` has those of the `crossed` strands that have different ground on their two sides. The
// rest are hidden, and don't split patches. All of the ground is from y = `bottom` to y = `top`.
type Overlay {
  zones: [Zone],
  edges: List<Edge>,
  strands: List<Strand>,
  bottom: F64,
  top: F64,
  x: Wide = Wide(-F64.infinity()),
  crossed: Ladder,
  borders: Ladder,
  crossings: Heap<Crossing> = Heap(),
  values: List<Wide>,
  patches: List<Patch>?,
}

fn overlay(holdings: [List<Polygon>], zones: [Zone], take patches: List<Patch>?) -> Overlay {
  (low, high) = box_around(holdings)
  var found = Strands { left: low.x, right: high.x }
  for i, zone in zones { found.add(zone.polygon, :zone(i)) }
  for owner, polygons in holdings {
    for polygon in polygons { found.add(polygon, :owner(owner)) }
  }

  var corners = take found.corners
  corners.sort_by(corner => (corner.x, rank(corner.change)))
  var scan = Overlay {
    zones,
    edges: take found.edges,
    strands: found.layers.map(layer => Strand { layer }),
    bottom: low.y,
    top: high.y,
    crossed: Ladder.new(found.layers.size),
    borders: Ladder.new(found.layers.size),
    values: List.filled(holdings.size, Wide(0.0)),
    patches,
  }

  for corner in corners {
    // Strands that jump together needn't pass each other, so they're put in order afterward.
    if scan.x != Wide(corner.x) or corner.change is :start(_, _) { scan.move_to(Wide(corner.x)) }
    match corner.change {
      :start(a, b) => scan.start(a, b)
      :bend(edge) => scan.bend(edge)
      :end(a, b) => scan.end(scan.edges[a].strand, scan.edges[b].strand)
    }
  }

  scan
}

table rank(change: Change) -> Int {
  :end(_, _)   => 0
  :bend(_)     => 1
  :start(_, _) => 2
}

fn box_around(holdings: [List<Polygon>]) -> (Point, Point) {
  var low = Point { x: F64.infinity(), y: F64.infinity() }, high = -low
  for polygons in holdings {
    for polygon in polygons {
      for corner in polygon.outline { (low, high) = (low.min(corner), high.max(corner)) }
    }
  }

  (low, high)
}

fn is_earlier(a: Crossing, b: Crossing) -> Bool { a.x.is_below(b.x) }

fn Overlay.move_to(edit self, x: Wide) {
  while @crossings.peek() is some(next) and not x.is_below(next.x) {
    crossing = @crossings.pop(is_earlier) else panic("there's a next one")
    (lower, upper) = (@edges[crossing.lower].strand, @edges[crossing.upper].strand)
    is_current = (@strands[lower].edge, @strands[upper].edge) == (crossing.lower, crossing.upper)
    @x = crossing.x
    if is_current and @crossed.above(lower) == upper { @trade_places(lower, upper) }
  }

  @x = x
}

// Both strands start where the lower one belongs, and crossings then take the upper to its own
// place. That has to go by slope as well as height, since a fan's pieces all start at its pivot.
fn Overlay.start(edit self, a: Int, b: Int) {
  (lower, upper) = if @edges[a].passes_above(@edges[b], @x) { (b, a) } else { (a, b) }
  var below = @crossed.highest_where(strand => not @edge_of(strand).passes_above(@edges[lower], @x))
  for edge in [lower, upper] {
    strand = @edges[edge].strand
    @strands[strand].edge = edge
    if below is some(other) {
      @strands[strand].zones = @strands[other].zones
      @strands[strand].owners = @strands[other].owners
    }

    @strands[strand].cross(@strands[strand].layer)
    @crossed.insert(strand, below)
    @update_border(strand)
    below = strand
  }

  @watch_around(@edges[lower].strand, @edges[upper].strand)
}

fn Overlay.bend(edit self, edge: Int) {
  strand = @edges[edge].strand
  if @borders.has(strand) { @close_beside(strand) }
  @strands[strand].edge = edge
  @watch(@crossed.below(strand), strand)
  @watch(strand, @crossed.above(strand))
}

// Brings two strands together, past any that are between them, and removes them.
fn Overlay.end(edit self, a: Int, b: Int) {
  (lower, upper) = if @look_around(a, other => other == b) is :below(_) { (b, a) } else { (a, b) }
  while @crossed.above(lower) is some(between) and between != upper {
    @trade_places(lower, between)
  }

  @watch(@crossed.below(lower), @crossed.above(upper))
  for strand in [lower, upper] {
    if @borders.has(strand) { @remove_border(strand) }
    @crossed.remove(strand)
    @strands[strand] = Strand { layer: @strands[strand].layer }
  }
}

fn Overlay.trade_places(edit self, lower: Int, upper: Int) {
  if @borders.has(lower) and @borders.has(upper) { @remove_border(lower) }
  @crossed.swap(lower, upper)
  @strands.edit_two(lower, upper, (edit rising, edit falling) => {
    swap(edit rising.zones, edit falling.zones)
    swap(edit rising.owners, edit falling.owners)
    falling.cross(rising.layer)
    falling.cross(falling.layer)
  })

  @update_border(lower)
  @update_border(upper)
  @watch_around(upper, lower)
}

fn Strand.cross(edit self, layer: Layer) {
  match layer {
    :zone(place) => @zones.cross(place)
    :owner(place) => @owners.cross(place)
  }
}

fn Overlay.edge_of(self, strand: Int) -> Edge { @edges[@strands[strand].edge] }

fn Overlay.watch_around(edit self, lower: Int, upper: Int) {
  @watch(@crossed.below(lower), lower)
  @watch(lower, upper)
  @watch(upper, @crossed.above(upper))
}

// Notes where two neighbors will have to trade places, if they will.
fn Overlay.watch(edit self, below: Int?, above: Int?) {
  (some(first), some(second)) = (below, above) else return
  (lower, upper) = (@strands[first].edge, @strands[second].edge)
  x = first_out_of_order(@edges[lower], @edges[upper], @x) else return
  @crossings.push(Crossing { x, lower, upper }, is_earlier)
}

// Returns the first place, from `x` on, where `lower` belongs above `upper`. Two edges cross at the
// same place whichever is called the lower, so rounding can't make them trade places forever.
fn first_out_of_order(lower: Edge, upper: Edge, x: Wide) -> Wide? {
  (from, to) = (Wide(max(lower.left, upper.left)), Wide(min(lower.right, upper.right)))
  (first, last) = (lower.clearance(upper, from), lower.clearance(upper, to))
  if first.high >= 0.0 and last.high >= 0.0 { return none }
  if first.high <= 0.0 and last.high <= 0.0 { return x }

  var crossing = from.mix(to, first.over(first.minus(last)))
  if to.is_below(crossing) { crossing = to }
  match (x.is_below(crossing), last.high < 0.0) {
    (true, true) => crossing
    (false, false) => none
    else => x
  }
}

fn Overlay.ground_above(self, strand: Int?) -> Ground? {
  covers = @strands[try strand]
  Ground { owner: try covers.owners.last(), rate: rate_under(covers.zones, @zones) }
}

// Catches up with a change in what's on either side of a strand.
fn Overlay.update_border(edit self, strand: Int) {
  ground = @ground_above(strand)
  is_border = ground != @ground_above(@crossed.below(strand))
  match (@borders.has(strand), is_border) {
    (false, true) => @add_border(strand)
    (true, false) => @remove_border(strand)
    (true, true) if ground != @strands[strand].ground => @close_beside(strand)
    else => {}
  }

  @strands[strand].ground = ground
}

fn Overlay.add_border(edit self, strand: Int) {
  floor: Int? = match @look_around(strand, other => @borders.has(other)) {
    :below(border) => border
    :above(border) => @borders.below(border)
    :nowhere => none
  }

  @close_above(floor)
  @borders.insert(strand, floor)
  @strands[strand].since = @x
}

fn Overlay.remove_border(edit self, strand: Int) {
  @close_beside(strand)
  @borders.remove(strand)
}

type Nearest = below(Int) | above(Int) | nowhere

fn Overlay.look_around(self, strand: Int, is_wanted: fn(Int) -> Bool) -> Nearest {
  var down = @crossed.below(strand), up = @crossed.above(strand)
  while down is not none or up is not none {
    if down is some(other) {
      if is_wanted(other) { return :below(other) }
      down = @crossed.below(other)
    }

    if up is some(other) {
      if is_wanted(other) { return :above(other) }
      up = @crossed.above(other)
    }
  }

  :nowhere
}

fn Overlay.close_beside(edit self, border: Int) {
  @close_above(@borders.below(border))
  @close_above(border)
}

// Ends the patch above a border at the line, where the next one begins.
fn Overlay.close_above(edit self, border: Int?) {
  lower = border else return
  (from, to) = (replace(edit @strands[lower].since, @x), @x)
  if from == to { return }

  Ground { owner, rate } = @strands[lower].ground else return
  upper = @borders.above(lower) else panic("ground has a border above it")
  (floor, ceiling) = (@edge_of(lower), @edge_of(upper))
  sides = @side(floor, ceiling, from).plus(@side(floor, ceiling, to))
  if sides.high <= 0.0 { return }

  value = to.minus(from).times(sides).times(Wide(0.5)).times(Wide(rate))
  @values[owner] = @values[owner].plus(value)
  if @patches is none { return }

  corners = [@corner(floor, from), @corner(floor, to), @corner(ceiling, to), @corner(ceiling, from)]
  if edit @patches is some(patches) { patches.push(Patch { corners, rate, value: value.high }) }
}

// An edge may be so steep that the last digit of a crossing takes it far past all of the ground. So
// this and `corner` keep to the box around that.
fn Overlay.side(self, floor: Edge, ceiling: Edge, x: Wide) -> Wide {
  side = floor.clearance(ceiling, x)
  if 0.0 <= side.high <= @top - @bottom { side } else { Wide(side.high.clamp(0.0, @top - @bottom)) }
}

fn Overlay.corner(self, edge: Edge, x: Wide) -> Point {
  Point { x: x.high, y: edge.height_at(x).high.clamp(@bottom, @top) }
}
