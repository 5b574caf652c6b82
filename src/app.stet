// The state of the exercise, and what the learner can do to it. It knows nothing of the screen.
import ./pattern { Pattern }
import ./shorthand

pub data App {
  pattern: Pattern = Pattern.new(),
  // The round that's being typed.
  draft: Text = "",
  // Why the last key did nothing, until the learner types again.
  complaint: Text? = none,
}

// Adds the draft to the pattern, or leaves it to be mended and says what's wrong.
pub fn App.submit(edit self) {
  entry = shorthand.parse(@draft) catch mistake { return @refuse(mistake.message()) }
  @pattern.add(entry) catch refusal { return @refuse(refusal.message()) }
  @set_draft("")
}

fn App.refuse(edit self, reason: Str) { @complaint = "Not accepted. {reason}" }

pub fn App.set_draft(edit self, take text: Text) {
  @draft = text
  @complaint = none
}
