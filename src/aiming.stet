// The ways in which `Outline.aim` chooses the next round's count. None ruffles or puckers.
part of outline

// The count that brings the next round nearest to the outline.
fn Outline.nearest_count(self, edge: Edge) -> Size {
  var best = edge.count
  for count in edge.count - flat_change..=edge.count + flat_change {
    if not can_make(edge.count, count) { continue }
    if @excess(edge.next(count)).abs() < @excess(edge.next(best)).abs() { best = count }
  }

  best
}

// The nearest count to the rim's that can follow this one.
fn Outline.toward_rim(self, count: Size) -> Size {
  whole_stitches(@rim().count).clamp(count - flat_change, min(count + flat_change, 2 * count))
}

// Picks the best round to climb with, and turns flat until it's at that round's foot.
//
// Taking the nearest count each time, as the fixed jars do, could go out and in for ever without
// climbing. Here flat rounds all head for one foot, since they change neither the height nor which
// foot is best. And some foot always has a climb that's on the outline: the part half a round up is
// in reach of both this height and the next, and flat rounds can get within five stitches of it.
fn Outline.toward_best_climb(self, edge: Edge) -> Size {
  foot = @feet(edge).min_by(count => @straying(Edge { ..edge, count }))
    else panic("the edge is a foot itself")
  if foot == edge.count { return @climb(edge).count }
  if foot > edge.count { edge.count + flat_change } else { edge.count - flat_change }
}

// The edge's count, and those that flat rounds reach from it without going beyond the outline.
fn Outline.feet(self, edge: Edge) -> List<Size> {
  var feet: List<Size> = [edge.count]

  // Six increases need six stitches to go into.
  if edge.count < flat_change { return feet }

  (fewest, most) = @span_near(edge.height)
  var wider = edge.count + flat_change, narrower = edge.count - flat_change
  while F64(wider) <= most.round() {
    feet.push(wider)
    wider += flat_change
  }

  while F64(narrower) >= fewest.round() {
    feet.push(narrower)
    narrower -= flat_change
  }

  feet
}

// Of the rounds that climb from this edge, the one that ends nearest to the outline.
fn Outline.climb(self, foot: Edge) -> Edge {
  claim (result.count - foot.count).abs() < flat_change

  var best = foot.next(foot.count)
  for count in foot.count - flat_change + 1..foot.count + flat_change {
    if not can_make(foot.count, count) { continue }
    if @distance(foot.next(count)) < @distance(best) { best = foot.next(count) }
  }

  best
}

// Less is nearer: first in whole stitches as it's judged, and then exactly, at its own height.
fn Outline.distance(self, edge: Edge) -> (F64, F64) {
  (@excess(edge).abs().round(), (F64(edge.count) - @count_at(edge.height)).abs())
}

// How badly the climb from this foot follows the outline: whether it ends off it, and then how far
// its middle and its top are from it.
fn Outline.straying(self, foot: Edge) -> (Bool, F64) {
  top = @climb(foot)
  at_middle = F64(foot.count + top.count) / 2.0 - @count_at((foot.height + top.height) / 2.0)
  at_top = F64(top.count) - @count_at(top.height)
  (@fit(top) is not :on_outline, at_middle * at_middle + at_top * at_top)
}
