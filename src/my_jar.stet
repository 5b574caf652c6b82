// The outline of the learner's own jar, in the units of wall.stet.
import ./jar { Fit, fit_for }
import ./measurements { Measurements }
import ./wall { Edge, flat_change, half_round }

// The outline runs straight from each of its points to the next.
pub type Outline { points: List<Point> }

data Point { count: F64, height: F64 }

pub fn Outline.new(measured: Measurements) -> Outline {
  // Each is one division of whole numbers, so a whole or half stitch or round comes out exactly.
  gauge = measured.gauge
  swatch = F64(100 * gauge.length.units)
  Outline {
    points: measured.profile.map(level => Point {
      count: F64(level.around.units * gauge.stitches.units) / swatch,
      height: F64(level.height.units * gauge.rounds.units * flat_change) / swatch,
    }),
  }
}

fn Outline.rim(self) -> Point { @points.last() else panic("a jar has measurements") }

pub fn Outline.height(self) -> F64 { @rim().height }

// The stitches around the jar at this height. Above the rim, the outline goes straight up.
pub fn Outline.count_at(self, height: F64) -> F64 {
  above = @points.find_where(point => point.height > height) else return @rim().count
  (low, high) = (@points[above - 1], @points[above])
  low.count + (high.count - low.count) * (height - low.height) / (high.height - low.height)
}

// The fewest and the most stitches around the jar, within half a round of this height.
fn Outline.span_near(self, height: F64) -> (F64, F64) {
  (bottom, top) = (max(height - half_round, 0.0), height + half_round)
  (lowest, highest) = (@count_at(bottom), @count_at(top))
  var fewest = min(lowest, highest), most = max(lowest, highest)
  for point in @points {
    if bottom < point.height < top {
      (fewest, most) = (min(fewest, point.count), max(most, point.count))
    }
  }

  (fewest, most)
}

// How many more stitches the edge has than the nearest part of the outline within half a round.
fn Outline.excess(self, edge: Edge) -> F64 {
  (fewest, most) = @span_near(edge.height)
  F64(edge.count) - F64(edge.count).clamp(fewest, most)
}

pub fn Outline.fit(self, edge: Edge) -> Fit { fit_for(edge, @excess(edge)) }
