// Finds increases that are worked on top of one another, which pull a circle into corners.
import ./round { Round }

// A stack this high is a corner. Nothing depends on whether one is higher still.
pub const corner_height = 3

// For each stitch of the last round, the height of the stack of increases that it tops, up to
// `corner_height`. That's 0 for a stitch that isn't an increase, and 1 for an increase by itself.
pub fn heights(rounds: [Round]) -> List<Size> {
  recent = rounds.last_items(corner_height)
  lowest = recent.first() else return []

  var beneath = List.filled(lowest.uses, Size(0)), found = List<Size>()
  for round in recent {
    found = heights_over(beneath, round)
    beneath = heights_left_by(round, found)
  }

  found
}

// `beneath` has the height of the stack at each stitch that the round uses.
fn heights_over(beneath: [Size], round: Round) -> List<Size> {
  require beneath.size == round.uses

  var found = List<Size>(), used = 0
  for stitch in round.stitches {
    found.push(if stitch is :inc { beneath[used] + 1 } else { 0 })
    used += stitch.uses
  }

  found
}

// The height of the stack at each stitch that the round makes.
fn heights_left_by(round: Round, tops: [Size]) -> List<Size> {
  // Increases all the way around push out no part more than another.
  if round.stitches.all(stitch => stitch is :inc) { return List.filled(round.makes, 0) }

  var left = List<Size>()
  for index, stitch in round.stitches { left.grow_by(stitch.makes, tops[index]) }
  left
}

// The worst that a round's increases do, and how many of them do it.
pub type Flag = stacked(Size) | corners(Size)

// The flag on the last of these rounds.
pub fn flag(rounds: [Round]) -> Flag? {
  tops = heights(rounds)
  corners = tops.count(height => height >= corner_height)
  stacked = tops.count(height => height > 1)
  if corners > 0 { :corners(corners) } else if stacked > 0 { :stacked(stacked) } else { none }
}
