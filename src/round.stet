// One round of crochet: the groups that it's written as, and the stitches that those stand for.

// The most stitches that one round may make. This limit comes from NOTES.md.
pub const max_stitches = 9_999

pub type Count = Int where 1 <= it <= max_stitches

// A stitch uses stitches of the round below, and makes stitches for the round above.
pub table Stitch | uses: u8 | makes: u8 {
  sc             | 1        | 1
  inc            | 1        | 2
  dec            | 2        | 1
}

// Such as `2 sc`.
pub data Run { stitch: Stitch, count: Count = 1 }

// Such as `(2 sc, inc) x6`.
pub data Group { runs: Runs, times: Count = 1 }

pub type Runs = List<Run> where it.size > 0

pub data TooLarge {}

pub type Round {
  pub readonly groups: List<Group>,
  // Each stitch, in the order that it's worked.
  pub readonly stitches: List<Stitch>,
  pub readonly uses: Size,
  pub readonly makes: Count,
}
  claim @stitches == worked(@groups)
  claim @uses == used_by(@stitches) and @makes == made_by(@stitches)

// The stitches that someone works by following these groups.
pub spec fn worked(groups: [Group]) -> [Stitch] {
  groups.flat_map(group => worked_once(group.runs).repeat(group.times))
}

pub spec fn worked_once(runs: [Run]) -> [Stitch] {
  runs.flat_map(run => [run.stitch].repeat(run.count))
}

// A decrease joins two stitches, and any other stitch goes into one.
pub spec fn used_by(stitches: [Stitch]) -> Int {
  stitches.size + stitches.count(stitch => stitch == :dec)
}

// An increase makes two stitches, and any other stitch makes one.
pub spec fn made_by(stitches: [Stitch]) -> Int {
  stitches.size + stitches.count(stitch => stitch == :inc)
}

pub fn Round.new(take groups: List<Group>) -> Round {
  require groups.size > 0
  claim succeeds == (made_by(worked(groups)) <= max_stitches)
  claim if succeeds { result.groups == groups }

  // This comes before the stitches are listed, since they might not fit in memory.
  size = groups.sum(group => group.times * group.runs.sum(run => Int(run.count)))
  proof size_of_worked(groups)
  if size > max_stitches { fail TooLarge {} }

  stitches = groups.flat_map(group => stitches_of(group.runs).repeat(group.times))
  uses = stitches.sum(stitch => Int(stitch.uses))
  makes = stitches.sum(stitch => Int(stitch.makes))
  prove stitches == worked(groups)
  prove makes == made_by(stitches)
  if makes > max_stitches { fail TooLarge {} }
  Round { groups, stitches, uses, makes }
}

proof fn size_of_worked(groups: [Group]) {
  claim worked(groups).size
    == groups.sum(group => group.times * group.runs.sum(run => Int(run.count)))

  if groups.last() is some(last) {
    size_of_worked(groups[..groups.size - 1])
    size_of_worked_once(last.runs)
  }
}

proof fn size_of_worked_once(runs: [Run]) {
  claim worked_once(runs).size == runs.sum(run => Int(run.count))

  if runs.size > 0 { size_of_worked_once(runs[..runs.size - 1]) }
}

fn stitches_of(runs: [Run]) -> List<Stitch> { runs.flat_map(run => [run.stitch].repeat(run.count)) }

// The round in shorthand, such as `sc, (inc, 2 sc) x5, inc, sc`.
pub fn Round.shorthand(self) -> Text {
  claim result == spelled(@groups)

  @groups.map(group => group.shorthand()).join(", ")
}

fn Group.shorthand(self) -> Text {
  claim result == spelled_group(self)

  runs = @runs.map(run => run.shorthand()).join(", ")
  if @times == 1 { runs } else { "({runs}) x{@times}" }
}

fn Run.shorthand(self) -> Text {
  claim result == spelled_run(self)

  if @count == 1 { "{@stitch.name}" } else { "{@count} {@stitch.name}" }
}

// The same text as bytes, which is how proofs see it.
pub spec fn spelled(groups: [Group]) -> List<u8> { groups.map(spelled_group).join(", ") }

pub spec fn spelled_group(group: Group) -> List<u8> {
  runs = spelled_runs(group.runs)
  if group.times == 1 { runs } else { "(" + runs + ") x" + decimal(group.times) }
}

pub spec fn spelled_runs(runs: [Run]) -> List<u8> { runs.map(spelled_run).join(", ") }

pub spec fn spelled_run(run: Run) -> List<u8> {
  if run.count == 1 { run.stitch.name } else { decimal(run.count) + " " + run.stitch.name }
}

// Whether some round uses `uses` stitches and makes `makes`. At most it can double or halve them.
pub fn can_make(uses: Size, makes: Int) -> Bool {
  // No real round is ruled out. `spread` shows the converse, by making such a round.
  claim every round: Round {
    if round.uses == uses and round.makes == makes { result }
  }

  1 <= makes <= max_stitches and uses <= 2 * makes and makes <= 2 * uses
}
