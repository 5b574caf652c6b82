// A jar's outline, in the units of wall.stet, and how a wall is compared with it.
part aiming

import ./round { can_make }
import ./wall { Edge, Point, flat_change, half_round }

// The fixed jars are smooth, but a measured one may have sharp shoulders, even at its rim. So they
// have different rules for judging (`excess`), finishing (`is_finished_by`) and aiming (`aim`).
pub type Kind = fixed | measured

// The outline runs straight from each of its points to the next, from the base to the rim.
pub data Outline { kind: Kind, points: List<Point> }

pub fn Outline.rim(self) -> Point { @points.last() else panic("an outline has points") }

// The stitches around the jar at this height. Above the rim, the outline goes straight up.
pub fn Outline.count_at(self, height: F64) -> F64 {
  above = @points.find_where(point => point.height > height) else return @rim().count
  (low, high) = (@points[above - 1], @points[above])
  low.count + (high.count - low.count) * (height - low.height) / (high.height - low.height)
}

// The fewest and the most stitches around the jar, within half a round of this height.
fn Outline.span_near(self, height: F64) -> (F64, F64) {
  (bottom, top) = (max(height - half_round, 0.0), height + half_round)
  (lowest, highest) = (@count_at(bottom), @count_at(top))
  var fewest = min(lowest, highest), most = max(lowest, highest)
  for point in @points {
    if bottom < point.height < top {
      (fewest, most) = (min(fewest, point.count), max(most, point.count))
    }
  }

  (fewest, most)
}

// A round that ruffles or puckers is `buckled`, wherever it lies.
pub type Fit = on_outline | wide(Int) | narrow(Int) | buckled

pub fn Outline.fit(self, edge: Edge) -> Fit {
  claim if result is :on_outline { edge.change.abs() <= 6 }

  if wall.slope(edge.change) is :ruffled | :puckered { return :buckled }

  exact_excess = @excess(edge)
  excess = whole_stitches(exact_excess)
  is_in_base = edge.height == 0.0 and excess < 0 and edge.change >= 0
  if is_in_base or is_near_enough(exact_excess) { return :on_outline }
  if excess > 0 { :wide(excess) } else { :narrow(-excess) }
}

// A round fits the outline, or the rim, if it's within two whole stitches of it.
fn is_near_enough(exact_excess: F64) -> Bool { exact_excess.round().abs() <= 2.0 }

// Halves are rounded away from zero.
fn whole_stitches(exact: F64) -> Int { exact.round().to_int() else panic("counts are small") }

// How many more stitches the edge has than the part of the outline that it's judged by.
fn Outline.excess(self, edge: Edge) -> F64 {
  count = F64(edge.count)
  match @kind {
    :fixed => count - @count_at(edge.height)

    // Any part within half a round will do, so that a round can turn flat along a shoulder.
    :measured => {
      (fewest, most) = @span_near(edge.height)
      count - count.clamp(fewest, most)
    }
  }
}

// Whether any of a wall's edges makes the rim. Later rounds leave the jar finished.
pub fn Outline.is_finished_by(self, edges: [Edge]) -> Bool {
  rim = @rim()
  edges.any(edge => match @kind {
    :fixed => edge.reaches(rim.height)

    // Being on the outline isn't enough, since that may be a part of it below the rim.
    :measured => edge.reaches(rim.height) and is_near_enough(F64(edge.count) - rim.count)
  })
}

// The count that the outline needs in the round after this edge.
pub fn Outline.aim(self, edge: Edge) -> Size {
  claim (result - edge.count).abs() <= 6

  if edge.count == 0 { return flat_change }
  match @kind {
    :fixed => @nearest_count(edge)
    :measured if edge.reaches(@rim().height) => @toward_rim(edge.count)
    :measured => @toward_best_climb(edge)
  }
}
