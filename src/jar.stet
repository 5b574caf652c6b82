// The outlines to aim for, in the units of wall.stet.
import ./round
import ./wall { Edge, Point, flat_change }

pub table Jar | title: Str {
  honey_pot   | "Honey pot"
  jam_jar     | "Jam jar"
  ginger_jar  | "Ginger jar"
  bud_vase    | "Bud vase"
}

// The stitches around each jar, from its base to its rim, at heights that are `spacing` apart.
table profile(jar: Jar) -> List<u8> {
  :honey_pot  => [30, 39, 45, 49, 51, 51, 49, 45, 39, 33, 30, 31, 35]
  :jam_jar    => [36, 41, 42, 42, 42, 42, 42, 42, 42, 40, 34, 32, 32]
  :ginger_jar => [24, 26, 29, 33, 37, 41, 45, 48, 50, 50, 47, 40, 29, 23, 22]
  :bud_vase   => [24, 29, 34, 37, 37, 34, 28, 20, 14, 12, 12, 12, 13, 16, 21]
}

const spacing = 8

// A round fits the outline, or the rim, if it's within two whole stitches of it.
pub fn is_near_enough(exact_excess: F64) -> Bool { exact_excess.round().abs() <= 2.0 }

// Halves are rounded away from zero.
pub fn whole_stitches(exact: F64) -> Int { exact.round().to_int() else panic("counts are small") }

pub fn Jar.next(self) -> Jar { Jar.all[(Int(self) + 1) % Jar.all.size] }

pub fn Jar.height(self) -> F64 { F64((profile(self).size - 1) * spacing) }

// The stitches around the jar at this height. Above the rim, the outline goes straight up.
pub fn Jar.count_at(self, height: F64) -> F64 {
  counts = profile(self)
  position = min(height, @height()) / F64(spacing)
  below = position.floor().to_int_clamped(0, counts.size - 2)
  (low, high) = (F64(counts[below]), F64(counts[below + 1]))
  low + (high - low) * (position - F64(below))
}

// The outline at each whole height.
pub fn Jar.points(self) -> List<Point> {
  heights = List.filled_by((profile(self).size - 1) * spacing + 1, height => F64(height))
  heights.map(height => Point { count: @count_at(height), height })
}

// A round that ruffles or puckers is `buckled`, wherever it lies.
pub type Fit = on_outline | wide(Int) | narrow(Int) | buckled

pub fn Jar.fit(self, edge: Edge) -> Fit { fit_for(edge, @excess(edge)) }

// The fit of an edge that has this many stitches more than its outline.
pub fn fit_for(edge: Edge, exact_excess: F64) -> Fit {
  if wall.slope(edge.change) is :ruffled | :puckered { return :buckled }

  excess = whole_stitches(exact_excess)
  is_in_base = edge.height == 0.0 and excess < 0 and edge.change >= 0
  if is_in_base or is_near_enough(exact_excess) { return :on_outline }
  if excess > 0 { :wide(excess) } else { :narrow(-excess) }
}

fn Jar.excess(self, edge: Edge) -> F64 { F64(edge.count) - @count_at(edge.height) }

// The count that brings the next round nearest to the outline, without a ruffle or a pucker.
pub fn Jar.aim(self, edge: Edge) -> Size {
  if edge.count == 0 { return flat_change }

  var best = edge.count
  for count in edge.count - flat_change..=edge.count + flat_change {
    if not round.can_make(edge.count, count) { continue }
    if @excess(edge.next(count)).abs() < @excess(edge.next(best)).abs() { best = count }
  }

  best
}
