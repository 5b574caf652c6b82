// Why writing repeats as groups keeps a round's stitches.
part of suggestion

proof fn repeats_its_period(stitches: [Stitch], period: Int, times: Int) {
  require period > 0, times >= 1, stitches.size == period * times
  require stitches[period..] == stitches[..stitches.size - period]
  claim stitches == stitches[..period].repeat(times)
  decreases times

  if times > 1 {
    shorter = stitches[..stitches.size - period]
    repeats_its_period(shorter, period, times - 1)
  }
}

proof fn repeated_runs_are_worked(runs: [Run], times: Int) {
  require times >= 0
  claim worked_once(runs.repeat(times)) == worked_once(runs).repeat(times)
  decreases times

  if times > 0 { repeated_runs_are_worked(runs, times - 1) }
}

proof fn group_works_its_runs(runs: [Run], at: Int, repeated: [Run], times: Int) {
  require at >= 0, times >= 1, at + repeated.size * times <= runs.size
  require runs[at..at + repeated.size * times] == repeated.repeat(times)
  claim worked_once(runs[..at + repeated.size * times])
    == worked_once(runs[..at]) + worked_once(repeated).repeat(times)

  repeated_runs_are_worked(repeated, times)
}
