// The state of the exercise, and what the learner can do to it. It knows nothing of the screen.
import ./jar { Jar }
import ./pattern { Pattern }
import ./round { Round }
import ./shorthand

pub data App {
  jar: Jar = :honey_pot,
  pattern: Pattern = Pattern.new(),
  // The round that's being typed.
  draft: Text = "",
  // Why the last key did nothing, until the learner types again.
  complaint: Text? = none,
}

// Adds the draft to the pattern, or leaves it to be mended and says what's wrong.
pub fn App.submit(edit self) {
  entry = shorthand.parse(@draft) catch mistake { return @refuse(mistake.message()) }
  @pattern.add(entry) catch refusal { return @refuse(refusal.message()) }
  @set_draft("")
}

fn App.refuse(edit self, reason: Str) { @complaint = "Not accepted. {reason}" }

pub fn App.set_draft(edit self, take text: Text) {
  @draft = text
  @complaint = none
}

// The pattern's rounds, and then the draft if it would be accepted.
pub fn App.rounds_with_draft(self) -> List<Round> {
  entry = shorthand.parse(@draft) catch _ { return @pattern.rounds }
  if @pattern.refusal(entry) is none { @pattern.rounds + [entry.round] } else { @pattern.rounds }
}
