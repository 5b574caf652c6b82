// The outline of the learner's own jar, in the units of wall.stet.
import math { tau }
import ./jar { Fit, fit_for, is_near_enough, whole_stitches }
import ./measurements { Gauge, Measurements }
import ./round { can_make }
import ./wall { Edge, Point, flat_change, half_round }

// The outline runs straight from each of its points to the next.
pub type Outline { pub readonly points: List<Point> }

pub fn Outline.new(measured: Measurements) -> Outline {
  // Each is one division of whole numbers, so a whole or half stitch or round comes out exactly.
  gauge = measured.gauge
  swatch = F64(100 * gauge.length.units)
  Outline {
    points: measured.profile.map(level => Point {
      count: F64(level.around.units * gauge.stitches.units) / swatch,
      height: F64(level.height.units * gauge.rounds.units * flat_change) / swatch,
    }),
  }
}

// A stitch adds its width over tau to a round's radius, and that's one unit across. A sixth of a
// round's height is one unit up. This is how many times as long the second really is.
pub fn stretch(gauge: Gauge) -> F64 {
  tau * F64(gauge.stitches) / F64(gauge.rounds) / wall.round_height
}

// The size at an edge, such as "24.0 cm around, 3.3 cm high".
pub fn real_size(gauge: Gauge, edge: Edge) -> Text {
  around = length_of(F64(edge.count), gauge.stitches.units, gauge)
  high = length_of(edge.height, gauge.rounds.units * flat_change, gauge)
  "{around} {gauge.unit.symbol} around, {high} {gauge.unit.symbol} high"
}

// The length of an amount of which `rate` hundredths fill the gauge's, to the nearest tenth. Only a
// whole amount can end in a half, and dividing just once keeps that exact, to be rounded up.
fn length_of(amount: F64, rate: Int, gauge: Gauge) -> Text {
  tenths = (amount * F64(10 * gauge.length.units) / F64(rate)).round()
  (tenths / 10.0).to_fixed(1)
}

fn Outline.rim(self) -> Point { @points.last() else panic("a jar has measurements") }

fn Outline.height(self) -> F64 { @rim().height }

// Being on the outline isn't enough, since that may be a part of it below the rim.
pub fn Outline.is_finished_by(self, edge: Edge) -> Bool {
  edge.reaches(@height()) and is_near_enough(F64(edge.count) - @rim().count)
}

// The stitches around the jar at this height. Above the rim, the outline goes straight up.
pub fn Outline.count_at(self, height: F64) -> F64 {
  above = @points.find_where(point => point.height > height) else return @rim().count
  (low, high) = (@points[above - 1], @points[above])
  low.count + (high.count - low.count) * (height - low.height) / (high.height - low.height)
}

// The fewest and the most stitches around the jar, within half a round of this height.
fn Outline.span_near(self, height: F64) -> (F64, F64) {
  (bottom, top) = (max(height - half_round, 0.0), height + half_round)
  (lowest, highest) = (@count_at(bottom), @count_at(top))
  var fewest = min(lowest, highest), most = max(lowest, highest)
  for point in @points {
    if bottom < point.height < top {
      (fewest, most) = (min(fewest, point.count), max(most, point.count))
    }
  }

  (fewest, most)
}

// How many more stitches the edge has than the nearest part of the outline within half a round.
fn Outline.excess(self, edge: Edge) -> F64 {
  (fewest, most) = @span_near(edge.height)
  F64(edge.count) - F64(edge.count).clamp(fewest, most)
}

pub fn Outline.fit(self, edge: Edge) -> Fit { fit_for(edge, @excess(edge)) }

// The count of the next round along the outline. It picks the best round to climb with, and turns
// flat until it's at that round's foot.
//
// Taking the nearest count each time, as the fixed jars do, could go out and in for ever without
// climbing. Here flat rounds all head for one foot, since they change neither the height nor which
// foot is best. And some foot always has a climb that's on the outline: the part half a round up is
// in reach of both this height and the next, and flat rounds can get within five stitches of it.
pub fn Outline.aim(self, edge: Edge) -> Size {
  claim (result - edge.count).abs() <= 6

  if edge.count == 0 { return flat_change }
  if edge.reaches(@height()) { return @toward_rim(edge.count) }

  foot = @feet(edge).min_by(count => @straying(Edge { ..edge, count }))
    else panic("the edge is a foot itself")
  if foot == edge.count { return @climb(edge).count }
  if foot > edge.count { edge.count + flat_change } else { edge.count - flat_change }
}

// The nearest count to the rim's that can follow this one, without a ruffle or a pucker.
fn Outline.toward_rim(self, count: Size) -> Size {
  whole_stitches(@rim().count).clamp(count - flat_change, min(count + flat_change, 2 * count))
}

// The edge's count, and those that flat rounds reach from it without going beyond the outline.
fn Outline.feet(self, edge: Edge) -> List<Size> {
  var feet: List<Size> = [edge.count]

  // Six increases need six stitches to go into.
  if edge.count < flat_change { return feet }

  (fewest, most) = @span_near(edge.height)
  var wider = edge.count + flat_change, narrower = edge.count - flat_change
  while F64(wider) <= most.round() {
    feet.push(wider)
    wider += flat_change
  }

  while F64(narrower) >= fewest.round() {
    feet.push(narrower)
    narrower -= flat_change
  }

  feet
}

// Of the rounds that climb from this edge, the one that ends nearest to the outline.
fn Outline.climb(self, foot: Edge) -> Edge {
  claim (result.count - foot.count).abs() < flat_change

  var best = foot.next(foot.count)
  for count in foot.count - flat_change + 1..foot.count + flat_change {
    if not can_make(foot.count, count) { continue }
    if @distance(foot.next(count)) < @distance(best) { best = foot.next(count) }
  }

  best
}

// Less is nearer: first in whole stitches as it's judged, and then exactly, at its own height.
fn Outline.distance(self, edge: Edge) -> (F64, F64) {
  (@excess(edge).abs().round(), (F64(edge.count) - @count_at(edge.height)).abs())
}

// How badly the climb from this foot follows the outline: whether it ends off it, and then how far
// its middle and its top are from it.
fn Outline.straying(self, foot: Edge) -> (Bool, F64) {
  top = @climb(foot)
  at_middle = F64(foot.count + top.count) / 2.0 - @count_at((foot.height + top.height) / 2.0)
  at_top = F64(top.count) - @count_at(top.height)
  (@fit(top) is not :on_outline, at_middle * at_middle + at_top * at_top)
}
