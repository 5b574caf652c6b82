// All of the learner's work that's saved between runs.
import ./pattern { Pattern }
import ./round { Round }
import ./target { Target }

pub data Design {
  target: Target = target.first,
  pattern: Pattern = Pattern.new(),
  // The rounds that were taken back, with the next one to work first.
  waiting: List<Round> = [],
}

// Whether it has anything that the learner would miss.
pub fn Design.has_work(self) -> Bool {
  @pattern.rounds.size > 0 or @waiting.size > 0 or @target.measurements() is not none
}
