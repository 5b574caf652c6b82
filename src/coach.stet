// What the program says to the learner about the round in hand.
import unicode
import ./app { App }
import ./my_jar
import ./outline { Fit, Outline }
import ./pattern { may_follow }
import ./round { Round, max_stitches }
import ./shorthand
import ./stacking { stacks_of }
import ./wall

pub type Tone = quiet | good | warning | bad

pub data Remark { tone: Tone, text: Text }

// The line under the draft. Ctrl-X's question comes first, then any complaint about the last key,
// and otherwise the draft's arithmetic.
pub fn status(app: App) -> Remark {
  // It only says to press Enter if `App.submit` would accept the round.
  claim if result.tone == :good {
    shorthand.parse(app.draft) returns entry and may_follow(app.pattern.rounds, entry)
  }

  if app.is_confirming_drop {
    waiting = app.waiting.size.with_noun("waiting round", "waiting rounds")
    return Remark { tone: :warning, text: "Press Ctrl-X again to drop {waiting}." }
  }

  if app.complaint is some(text) { return Remark { tone: :bad, text } }
  on_arithmetic(app)
}

// The arithmetic of the draft as it stands.
fn on_arithmetic(app: App) -> Remark {
  if app.draft.is_blank() { return Remark { tone: :quiet, text: task(app) } }

  if app.typed_count() is some(count) {
    // A huge count isn't read exactly, so one that no round could make is shown as it was typed.
    shown = if count <= max_stitches { "{count}" } else { "{unicode.trim(app.draft)}" }
    return Remark {
      tone: :quiet,
      text: "Add a stitch, or press Tab for a round that makes {shown}.",
    }
  }

  // A round that's half typed is often unreadable, so that's no cause for alarm.
  entry = shorthand.parse(app.draft) catch mistake {
    return Remark { tone: :quiet, text: mistake.message() }
  }

  if app.pattern.refusal(entry) is some(refusal) {
    return Remark { tone: :warning, text: refusal.message() }
  }

  uses = if app.pattern.available() is some(available) { "all {available}" } else { "the ring" }
  Remark { tone: :good, text: "Uses {uses} and makes {entry.round.makes}. Press Enter." }
}

fn task(app: App) -> Text {
  if app.aim() is none {
    return "Your jar has reached the rim! Ctrl-Q quits, or you can add more rounds."
  }

  available =
    app.pattern.available() else return "Start with plain stitches in a magic ring, such as 6 sc."
  "Use exactly {available.with_noun("stitch", "stitches")}. An inc makes 2 from 1, and a dec joins 2 into 1."
}

// What the draft would do to the wall, or else where the wall should go next.
pub fn on_shape(app: App) -> Remark {
  rounds = app.rounds_with_draft()
  if rounds.size > app.pattern.rounds.size { return effect_of_last(app.target.outline(), rounds) }

  aim = app.aim() else return verdict(app.target.outline(), rounds)
  note = if app.pattern.available() is some(available) { change_note(available, aim) } else { "" }
  Remark { tone: :quiet, text: "To follow the outline, make {aim}{note}." }
}

fn change_note(from: Size, to: Size) -> Text {
  if to == from { return " again" }
  if to > from { ", which is {to - from} more" } else { ", which is {from - to} fewer" }
}

fn effect_of_last(outline: Outline, rounds: [Round]) -> Remark {
  top = wall.top(rounds)
  fit = outline.fit(top)
  Remark {
    tone: if fit is :on_outline { :good } else { :warning },
    text: "It {wall.slope(top.change).phrase}{fit_note(fit)}.",
  }
}

fn fit_note(fit: Fit) -> Text {
  match fit {
    :on_outline => ", and is on the outline"
    :wide(stitches) => ", and is {stitches} stitches too wide"
    :narrow(stitches) => ", and is {stitches} stitches too narrow"
    :buckled => ""  // The slope says what's wrong.
  }
}

fn verdict(outline: Outline, rounds: [Round]) -> Remark {
  fitting = wall.edges(rounds).count(edge => outline.fit(edge) is :on_outline)
  var cornered = 0
  for end in 1..=rounds.size {
    if stacking.flag(rounds[..end]) is some(:corners(_)) { cornered += 1 }
  }

  corners = if cornered == 0 { "no corners" } else { "corners in {cornered}" }
  Remark {
    tone: if fitting == rounds.size and cornered == 0 { :good } else { :warning },
    text: "It has {fitting} of {rounds.size} rounds on the outline, and {corners}.",
  }
}

// The real size at the top round, which only My jar has.
pub fn on_size(app: App) -> Text? {
  :mine(measured) = app.target else return none
  top = try wall.edges(app.rounds_with_draft()).last()
  my_jar.real_size(measured.gauge, top)
}

// A warning if the draft stacks its increases, or with no draft, if the last round did.
pub fn on_stacking(app: App) -> Remark? {
  claim (result is not none) == (stacks_of(app.rounds_with_draft(), 2) > 0)
  claim (result?.tone == :bad) == (stacks_of(app.rounds_with_draft(), 3) > 0)

  rounds = app.rounds_with_draft()
  match try stacking.flag(rounds) {
    :stacked(count) => Remark {
      tone: :warning,
      text: "Round {rounds.size} stacks {count} inc on inc. One more layer would make a corner.",
    }
    :corners(count) => Remark {
      tone: :bad,
      text: "Round {rounds.size} stacks inc three deep, for {count.with_noun("corner", "corners")}. Stagger them.",
    }
  }
}
