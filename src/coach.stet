// What the program says to the learner about the round in hand.
import ./app { App }
import ./shorthand

pub type Tone = quiet | good | warning | bad

pub data Remark { tone: Tone, text: Text }

// The arithmetic of the draft as it stands.
pub fn on_arithmetic(app: App) -> Remark {
  if app.complaint is some(text) { return Remark { tone: :bad, text } }
  if app.draft.is_blank() { return Remark { tone: :quiet, text: task(app) } }

  // A round that's half typed is often unreadable, so that's no cause for alarm.
  entry = shorthand.parse(app.draft) catch mistake {
    return Remark { tone: :quiet, text: mistake.message() }
  }

  if app.pattern.refusal(entry) is some(refusal) {
    return Remark { tone: :warning, text: refusal.message() }
  }

  uses = if app.pattern.available() is some(available) { "all {available}" } else { "the ring" }
  Remark { tone: :good, text: "Uses {uses} and makes {entry.round.makes}. Press Enter." }
}

fn task(app: App) -> Text {
  available =
    app.pattern.available() else return "Start with plain stitches in a magic ring, such as 6 sc."
  "Use exactly {available.with_noun("stitch", "stitches")}. An inc makes 2 from 1, and a dec joins 2 into 1."
}
