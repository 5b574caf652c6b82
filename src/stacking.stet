// Finds increases that are worked on top of one another, which pull a circle into corners.
import ./round { Round, Stitch, made_by, used_by }

// A stack this high is a corner. Nothing depends on whether one is higher still.
pub const corner_height = 3

// How many increases lie one on another, from this stitch of the last round down.
pub spec fn stack_height(rounds: [Round], index: Int) -> Int {
  decreases rounds.size
  claim 0 <= result <= rounds.size

  top = rounds.last() else return 0
  if top.stitches.get(index) != :inc { return 0 }

  lower = rounds[..rounds.size - 1]
  below = lower.last() else return 1
  if below.stitches.all(stitch => stitch == :inc) { return 1 }
  1 + stack_height(lower, maker_of(below.stitches, used_by(top.stitches[..index])))
}

// The position of the stitch that makes this one of the round's new stitches, counting from 0.
spec fn maker_of(stitches: [Stitch], made: Int) -> Int {
  decreases stitches.size
  claim if 0 <= made < made_by(stitches) {
    0 <= result < stitches.size
      and made_by(stitches[..result]) <= made < made_by(stitches[..result + 1])
  }

  if stitches.size == 0 { return 0 }
  earlier = stitches[..stitches.size - 1]
  if made < made_by(earlier) { maker_of(earlier, made) } else { earlier.size }
}

// How many stitches of the last round top a stack that's at least this high.
pub spec fn stacks_of(rounds: [Round], height: Int) -> Int {
  top = rounds.last() else return 0
  range_list(0, top.stitches.size).count(index => stack_height(rounds, index) >= height)
}

// For each stitch of the last round, the height of the stack of increases that it tops, up to
// `corner_height`. That's 0 for a stitch that isn't an increase, and 1 for an increase by itself.
pub fn heights(rounds: [Round]) -> List<Size> {
  claim result.size == if rounds.last() is some(top) { top.stitches.size } else { 0 }
  claim every index, height in result { height == min(stack_height(rounds, index), 3) }

  recent = rounds.last_items(corner_height)
  lowest = recent.first() else return []

  var beneath = List.filled(lowest.uses, Size(0)), found = List<Size>()
  for done, round in recent {
    invariant if done == 0 {
      every height in beneath { height == 0 }
    } else {
      below = rounds[rounds.size - recent.size + done - 1]
      found.size == below.stitches.size
        and (every index, height in found {
          height == min(stack_height(rounds[..rounds.size - recent.size + done], index), done)
        })
        and leaves(below, found, beneath)
    }

    found = heights_over(beneath, round)
    beneath = heights_left_by(round, found)
  }

  found
}

// `beneath` has the height of the stack at each stitch that the round uses.
fn heights_over(beneath: [Size], round: Round) -> List<Size> {
  require beneath.size == round.uses
  claim result.size == round.stitches.size
  claim every index, stitch in round.stitches {
    hole = used_by(round.stitches[..index])
    0 <= hole < beneath.size and result[index] == if stitch == :inc { beneath[hole] + 1 } else { 0 }
  }

  var found = List<Size>(), used = 0
  for done, stitch in round.stitches {
    invariant found.size == done and used == used_by(round.stitches[..done])

    found.push(if stitch is :inc { beneath[used] + 1 } else { 0 })
    used += stitch.uses
  }

  found
}

// Whether `left` gives each stitch that the round makes the height of the stitch that made it.
spec fn leaves(round: Round, tops: [Size], left: [Size]) -> Bool {
  left.size == round.makes and every made, height in left {
    if round.stitches.all(stitch => stitch == :inc) {
      height == 0
    } else {
      tops.get(maker_of(round.stitches, made)) == height
    }
  }
}

// The height of the stack at each stitch that the round makes.
fn heights_left_by(round: Round, tops: [Size]) -> List<Size> {
  claim leaves(round, tops, result)

  // Increases all the way around push out no part more than another.
  if round.stitches.all(stitch => stitch is :inc) { return List.filled(round.makes, 0) }

  var left = List<Size>()
  for index, stitch in round.stitches {
    invariant left.size == made_by(round.stitches[..index])
    invariant every made, height in left {
      tops.get(maker_of(round.stitches[..index], made)) == height
    }

    left.grow_by(stitch.makes, tops[index])
  }

  left
}

spec fn is_corner(beneath: [Size], stitches: [Stitch], index: Int) -> Bool {
  stitches.get(index) == :inc
    and beneath.get(used_by(stitches[..index])) is some(height)
    and height >= 2
}

// How many corners these stitches make, on top of stacks with these heights.
pub spec fn corners_over(beneath: [Size], stitches: [Stitch]) -> Int {
  range_list(0, stitches.size).count(index => is_corner(beneath, stitches, index))
}

// The height of the stack at each stitch that the round after these would use.
pub fn heights_beneath_next(rounds: [Round]) -> List<Size> {
  claim every next: Round {
    if rounds.last() is some(below) and next.uses == below.makes {
      corners_over(result, next.stitches) == stacks_of(rounds + [next], 3)
    }
  } by {
    prove (rounds + [next])[..rounds.size] == rounds
    prove every index in 0..next.stitches.size {
      is_corner(result, next.stitches, index) == (stack_height(rounds + [next], index) >= 3)
    }
  }

  top = rounds.last() else return []
  heights_left_by(top, heights(rounds))
}

// The worst that a round's increases do, and how many of them do it.
pub type Flag = stacked(Size) | corners(Size)

// The flag on the last of these rounds.
pub fn flag(rounds: [Round]) -> Flag? {
  claim match result {
    none => stacks_of(rounds, 2) == 0
    some(:stacked(count)) => count == stacks_of(rounds, 2) > 0 and stacks_of(rounds, 3) == 0
    some(:corners(count)) => count == stacks_of(rounds, 3) > 0
  }

  tops = heights(rounds)
  corners = tops.count(height => height >= corner_height)
  stacked = tops.count(height => height > 1)
  if corners > 0 { :corners(corners) } else if stacked > 0 { :stacked(stacked) } else { none }
}
