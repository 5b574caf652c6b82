// Why writing repeats as groups keeps a round's stitches.
part of suggestion

proof fn repeats_its_period(stitches: [Stitch], period: Int, times: Int) {
  require period > 0, times >= 1, stitches.size == period * times
  require stitches[period..] == stitches[..stitches.size - period]
  claim stitches == stitches[..period].repeat(times)
  decreases times

  if times > 1 {
    shorter = stitches[..stitches.size - period]
    repeats_its_period(shorter, period, times - 1)
    prove stitches == stitches[..period] + shorter
    repeat_from_front(stitches[..period], times - 1)
  }
}

proof fn repeat_from_front(piece: [Stitch], times: Int) {
  require times >= 0
  claim piece + piece.repeat(times) == piece.repeat(times + 1)
  decreases times

  if times > 0 { repeat_from_front(piece, times - 1) }
}

proof fn joined_runs_are_worked(first: [Run], second: [Run]) {
  claim worked_once(first + second) == worked_once(first) + worked_once(second)

  flat_map_join(first, second, run => [run.stitch].repeat(run.count))
}

proof fn repeated_runs_are_worked(runs: [Run], times: Int) {
  require times >= 0
  claim worked_once(runs.repeat(times)) == worked_once(runs).repeat(times)
  decreases times

  if times > 0 {
    repeated_runs_are_worked(runs, times - 1)
    joined_runs_are_worked(runs.repeat(times - 1), runs)
  }
}

proof fn group_works_its_runs(runs: [Run], at: Int, repeated: [Run], times: Int) {
  require at >= 0, times >= 1, at + repeated.size * times <= runs.size
  require runs[at..at + repeated.size * times] == repeated.repeat(times)
  claim worked_once(runs[..at + repeated.size * times])
    == worked_once(runs[..at]) + worked_once(repeated).repeat(times)

  repeated_runs_are_worked(repeated, times)
  joined_runs_are_worked(runs[..at], repeated.repeat(times))
  prove runs[..at + repeated.size * times] == runs[..at] + repeated.repeat(times)
}
