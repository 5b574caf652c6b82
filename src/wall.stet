// How stitch counts become a wall. It's an approximation, for yarn that doesn't stretch.
//
// Every length is in the unit that makes a round's radius equal to its stitch count. Six increases
// in each round make a flat disc, so a round is 6 units tall. What it spends on moving out or in,
// it can't spend on climbing.
import ./round { Round }

pub const flat_change = 6
pub const round_height = F64(flat_change)
pub const half_round = round_height / 2.0

// Where a round's top edge lies, and how many more stitches it has than the one below.
pub data Edge { count: Size, height: F64, change: Int = 0 }

// A point on the side of a wall or an outline, whose count needn't be whole.
pub data Point { count: F64, height: F64 }

pub fn Edge.point(self) -> Point { Point { count: F64(@count), height: @height } }

pub const center = Edge { count: 0, height: 0.0 }

// The edge of a round of `count` stitches that's worked onto this one.
pub fn Edge.next(self, count: Size) -> Edge {
  change = F64(count - @count)
  is_flat = change.abs() >= round_height
  rise = if is_flat { 0.0 } else { (round_height * round_height - change * change).sqrt() }
  Edge { count, height: @height + rise, change: count - @count }
}

// Whether the wall is nearer to this height than another round would leave it.
pub fn Edge.reaches(self, height: F64) -> Bool { @height >= height - half_round }

pub fn edges(rounds: [Round]) -> List<Edge> {
  claim result.size == rounds.size
  claim every index, edge in result { edge.count == rounds[index].makes }
  claim every index, edge in result {
    edge.change == rounds[index].makes - if index == 0 { 0 } else { rounds[index - 1].makes }
  }

  var found = List<Edge>(), edge = center
  for round in rounds {
    edge = edge.next(round.makes)
    found.push(edge)
  }

  found
}

pub fn top(rounds: [Round]) -> Edge { edges(rounds).last() else center }

// What the fabric does where the count changes.
pub table Slope | phrase: Str {
  ruffled       | "ruffles, since only 6 increases can lie flat"
  flat_out      | "spreads out flat"
  outward       | "leans out"
  upright       | "climbs straight up"
  inward        | "leans in"
  flat_in       | "turns in flat"
  puckered      | "puckers, since only 6 decreases can lie flat"
}

pub fn slope(change: Int) -> Slope {
  if change > flat_change { return :ruffled }
  if change == flat_change { return :flat_out }
  if change > 0 { return :outward }
  if change == 0 { return :upright }
  if change > -flat_change { return :inward }
  if change == -flat_change { :flat_in } else { :puckered }
}
