// Writes a round for the learner: evenly spread, staggered against the round below, and in groups.
part proofs/suggestion

import ./round { Count, Group, Round, Run, Stitch, can_make, made_by, used_by, worked, worked_once }
import ./spread { is_even, is_even_round }
import ./stacking { corner_height, corners_over, stacks_of }

// A round that goes on top of these and makes this many stitches.
pub fn round_after(rounds: [Round], makes: Count) -> Round {
  require rounds.last() is some(below) and can_make(below.makes, makes)
  claim used_by(result.stitches) == made_by(rounds[rounds.size - 1].stitches)
  claim result.makes == makes
  claim is_even(result.stitches)
  claim not (result.stitches.has(:inc) and result.stitches.has(:dec))

  // No even round with this count makes fewer corners.
  claim every other: Round {
    if is_even_round(other.stitches, result.uses, makes) {
      stacks_of(rounds + [result], 3) <= stacks_of(rounds + [other], 3)
    }
  } by {
    spread.even_round_has_phase(other.stitches, result.uses, makes)
    phase = spread.phase_of(other.stitches)
    spread.phase_fixes_round(
      spread.spread(result.uses, makes, phase),
      other.stitches,
      result.uses,
      makes,
      phase,
    )
  }

  written(spread.spread(rounds[rounds.size - 1].makes, makes, best_phase(rounds, makes)))
}

pub fn first_round(makes: Count) -> Round {
  claim result.makes == makes and every stitch in result.stitches { stitch == :sc }
  claim is_even(result.stitches)

  written(List.filled(makes, Stitch.sc))
}

// The phase that makes the fewest corners, then puts the fewest shaping stitches on others of their
// kind, and then keeps the nearest of them furthest away.
fn best_phase(rounds: [Round], makes: Count) -> Size {
  require rounds.last() is some(last) and can_make(last.makes, makes)
  claim every phase in 0..spread.size(rounds[rounds.size - 1].makes, makes) {
    uses = rounds[rounds.size - 1].makes
    heights = stacking.heights_beneath_next(rounds)
    corners_over(heights, spread.spread(uses, makes, result))
      <= corners_over(heights, spread.spread(uses, makes, phase))
  }

  below = rounds[rounds.size - 1]
  shaping: Stitch = if makes > below.makes { :inc } else { :dec }
  clearance = distances_from(shaping, below)
  beneath = stacking.heights_beneath_next(rounds)
  phases = List.filled_by(spread.size(below.makes, makes), phase => Size(phase))
  best =
    phases.min_by(phase => crowding(spread.spread(below.makes, makes, phase), clearance, beneath))
  best else panic("a round has at least one phase")
}

// Less is better. For each stitch that the round uses, `clearance` has a distance, and `beneath`
// has the height of the stack there.
fn crowding(stitches: [Stitch], clearance: [Int], beneath: [Size]) -> (Int, Int, Int) {
  claim result.0 == corners_over(beneath, stitches)

  var stacked = 0, corners = 0, nearest = clearance.size, used = 0
  for done, stitch in stitches {
    invariant used == used_by(stitches[..done])

    if stitch is not :sc {
      distance = min(clearance[used], clearance[used + stitch.uses - 1])
      if distance == 0 { stacked += 1 } else { nearest = min(nearest, distance) }
      if stitch is :inc and beneath[used] + 1 >= corner_height { corners += 1 }
    }

    used += stitch.uses
  }

  (corners, stacked, -nearest)
}

// For each stitch that a round makes, how far around it is from one that `shaping` made. If there's
// none of those, it's the round's whole length.
fn distances_from(shaping: Stitch, round: Round) -> List<Int> {
  var distances = List<Int>()
  for stitch in round.stitches {
    distances.grow_by(stitch.makes, if stitch == shaping { 0 } else { round.makes })
  }

  // Two laps each way carry the distances across the join.
  size = distances.size
  for lap in 1..2 * size {
    distances[lap % size] = min(distances[lap % size], distances[(lap - 1) % size] + 1)
  }

  for lap in reverse 1..2 * size {
    distances[(lap - 1) % size] = min(distances[(lap - 1) % size], distances[lap % size] + 1)
  }

  distances
}

// The round that has these stitches, with its repeats written as groups.
fn written(stitches: [Stitch]) -> Round {
  claim result.stitches == stitches

  Round.new(groups_of(stitches)) catch _ { panic("a suggestion is never too large") }
}

fn groups_of(stitches: [Stitch]) -> List<Group> {
  claim worked(result) == stitches

  period = period_of(stitches)
  if 1 < period < stitches.size {
    proof repeats_its_period(stitches, period, stitches.size / period)
    return [Group { runs: runs_of(stitches[..period]), times: stitches.size / period }]
  }

  // The round as a whole doesn't repeat, but a gap and the shaping after it often do.
  runs = runs_of(stitches)
  var groups = List<Group>(), at = 0
  while at < runs.size {
    invariant 0 <= at <= runs.size and worked(groups) == worked_once(runs[..at])

    pair = runs[at..].first_items(2)
    var times = 1
    while runs[at + times * pair.size..].first_items(2) == pair { times += 1 }

    repeated = if times > 1 { pair } else { pair[..1] }
    proof group_works_its_runs(runs, at, repeated, times)
    groups.push(Group { runs: copy repeated, times })
    at += repeated.size * times
  }

  groups
}

// The length of the shortest piece that the stitches are a whole number of repeats of.
fn period_of(stitches: [Stitch]) -> Size {
  claim result == stitches.size
    or (0 < result < stitches.size
      and stitches.size % result == 0
      and stitches[result..] == stitches[..stitches.size - result])

  size = stitches.size
  for period in 1..size {
    if size % period == 0 and stitches[period..] == stitches[..size - period] { return period }
  }

  size
}

fn runs_of(stitches: [Stitch]) -> List<Run> {
  claim worked_once(result) == stitches

  var runs = List<Run>()
  for done, stitch in stitches {
    invariant worked_once(runs) == stitches[..done]

    if edit runs.last() is some(run) and run.stitch == stitch {
      run.count += 1
    } else {
      runs.push(Run { stitch })
    }
  }

  runs
}
