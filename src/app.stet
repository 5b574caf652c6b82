// The state of the exercise, and what the learner can do to it. It knows nothing of the screen.
import ./design { Design }
import ./measurements { Mistake }
import ./pattern { Pattern, may_follow }
import ./round { Count, Round, can_make, max_stitches, spelled }
import ./shorthand { Entry }
import ./spread { is_even, is_even_round }
import ./stacking { stacks_of }
import ./suggestion
import ./target { Target }
import ./wall

pub data App {
  target: Target = target.first,
  pattern: Pattern = Pattern.new(),
  // The round that's being typed.
  draft: Text = "",
  // The rounds that were taken back, with the next one to work first. Each is offered as the draft
  // in its turn, so mending an early round doesn't mean typing the later ones again.
  waiting: List<Round> = [],
  // Whether the last key asked to drop those, so that the same key again would do it.
  is_confirming_drop: Bool = false,
  // Why the last key did nothing, until the draft or the target changes.
  complaint: Text? = none,
  // Why the last change isn't in the file.
  save_problem: Text? = none,
  shows_help: Bool = false,
  // The form for measuring a jar, while it's open.
  form: Form? = none,
}

// What's been typed in the form, and why Enter refused it, until either field changes.
pub data Form { gauge: Text = "", profile: Text = "", mistake: Mistake? = none }

// What's saved.
pub fn App.design(self) -> Design {
  Design { target: @target, pattern: @pattern, waiting: @waiting }
}

// Carries on from what was saved.
pub fn App.resume(design: Design) -> App {
  claim result.design() == design and offers_next(result) and not result.is_confirming_drop

  var app = App { target: design.target, pattern: design.pattern, waiting: design.waiting }
  app.offer_next()
  app
}

spec fn offers_next(app: App) -> Bool {
  if app.waiting.size > 0 { app.draft == spelled(app.waiting[0].groups) } else { app.draft == "" }
}

fn App.offer_next(edit self) {
  @set_draft(if @waiting.first() is some(next) { next.shorthand() } else { "" })
}

// Adds the draft to the pattern, or leaves it to be mended and says what's wrong.
pub fn App.submit(edit self) {
  claim if shorthand.parse(old @draft) returns entry and may_follow(old @pattern.rounds, entry) {
    @pattern.rounds == old @pattern.rounds + [entry.round] and @complaint is none
  } else {
    @complaint is not none and self == App { ..old self, complaint: @complaint }
  }

  // A round that the program wrote out, as `suggest` and `unravel` do, goes in stitch for stitch.
  claim every round: Round {
    if old @draft == spelled(round.groups) and may_follow(old @pattern.rounds, Entry { round }) {
      @complaint is none
        and @pattern.rounds.last() is some(last)
        and last.stitches == round.stitches
    }
  }

  // An accepted round takes the place of one that was taken back, and the next of those is offered.
  claim if @complaint is none {
    @waiting == (old @waiting).last_items(max((old @waiting).size - 1, 0))
      and @target == old @target
      and offers_next(self)
  }

  entry = shorthand.parse(@draft) catch mistake { return @refuse(mistake.message()) }
  @pattern.add(entry) catch refusal { return @refuse(refusal.message()) }
  if @waiting.size > 0 { _ = @waiting.remove(0) }
  @offer_next()
}

// Takes the last round out of the pattern, and makes it the draft.
pub fn App.unravel(edit self) {
  claim if (old @pattern.rounds).last() is some(last) {
    @pattern.rounds + [last] == old @pattern.rounds
      and @waiting == [last] + old @waiting
      and @draft == last.shorthand()
      and @target == old @target
  } else {
    @complaint is not none and self == App { ..old self, complaint: @complaint }
  }

  round = @pattern.remove_last() else return @complain("There's no round to take back.")
  @waiting.insert(0, round)
  @offer_next()
}

// Dropping can't be undone, so the first call only asks.
pub fn App.drop_waiting(edit self) {
  claim self
    == if old @is_confirming_drop {
      App { ..old self, waiting: [], draft: "", complaint: none, is_confirming_drop: false }
    } else {
      App { ..old self, is_confirming_drop: true }
    }

  if @is_confirming_drop {
    @waiting.clear()
    @set_draft("")
  }

  @is_confirming_drop = not @is_confirming_drop
}

pub fn App.call_off_drop(edit self) { @is_confirming_drop = false }

pub fn App.change_target(edit self) {
  claim @target.measurements() == (old @target).measurements()

  @target = @target.next()
  @complaint = none
}

pub fn App.open_form(edit self) {
  claim self == App { ..old self, form: @form }

  @form = if @target.measurements() is some(measured) {
    Form { gauge: measured.text(:gauge), profile: measured.text(:profile) }
  } else {
    Form {}
  }
}

// Makes the jar in the form the target, or leaves it to be mended and says what's wrong.
pub fn App.submit_form(edit self) {
  claim if old @form is some(typed) {
    if measurements.parse(typed.gauge, typed.profile) returns measured {
      self == App { ..old self, target: :mine(measured), complaint: none, form: none }
    } else {
      @form is some(kept)
        and kept.mistake is not none
        and self == App { ..old self, form: Form { ..typed, mistake: kept.mistake } }
    }
  }

  // Measuring never costs the learner a stitch.
  claim @pattern == old @pattern and @waiting == old @waiting and @draft == old @draft

  edit form = @form else return
  measured = measurements.parse(form.gauge, form.profile) catch mistake {
    form.mistake = mistake
    return
  }

  @target = :mine(measured)
  @complaint = none
  @form = none
}

fn App.refuse(edit self, reason: Str) { @complain("Not accepted. {reason}") }

fn App.complain(edit self, take text: Text) { @complaint = text }

pub fn App.set_draft(edit self, take text: Text) {
  @draft = text
  @complaint = none
}

// The pattern's rounds, and then the draft if it would be accepted.
pub fn App.rounds_with_draft(self) -> List<Round> {
  claim if shorthand.parse(@draft) returns entry and may_follow(@pattern.rounds, entry) {
    result == @pattern.rounds + [entry.round]
  } else {
    result == @pattern.rounds
  }

  if @acceptable_draft() is some(round) { @pattern.rounds + [round] } else { @pattern.rounds }
}

fn App.acceptable_draft(self) -> Round? {
  entry = shorthand.parse(@draft) catch _ { return none }
  if @pattern.refusal(entry) is none { entry.round } else { none }
}

// The draft as a bare number, which asks for a round that makes that many.
pub fn App.typed_count(self) -> Int? { shorthand.parse_count(@draft) }

// The count to suggest a round for: what the draft asks for or would make, or else what the outline
// needs.
fn App.wanted_count(self) -> Int? {
  claim if shorthand.parse_count(@draft) is some(typed) {
    result == typed
  } else if shorthand.parse(@draft) returns entry and may_follow(@pattern.rounds, entry) {
    result == entry.round.makes
  } else {
    result == @aim()
  }

  @typed_count() else @acceptable_draft()?.makes else @aim()
}

// Whether the round after these could make this many stitches.
spec fn is_within_reach(rounds: [Round], count: Int) -> Bool {
  1 <= count <= max_stitches
    and if rounds.last() is some(below) { below.makes <= 2 * count and count <= 2 * below.makes }
}

// Whether no even round with the same count would make fewer corners on top of these.
spec fn has_fewest_corners(rounds: [Round], next: Round) -> Bool {
  every other: Round {
    if is_even_round(other.stitches, next.uses, next.makes) {
      stacks_of(rounds + [next], 3) <= stacks_of(rounds + [other], 3)
    }
  }
}

// Replaces the draft with an even round, or says why there isn't one.
pub fn App.suggest(edit self) {
  claim if (old self).wanted_count() is some(count) and is_within_reach(@pattern.rounds, count) {
    @complaint is none and any round: Round {
      @draft == spelled(round.groups)
        and may_follow(@pattern.rounds, Entry { round })
        and round.makes == count
        and is_even(round.stitches)
        and not (round.stitches.has(:inc) and round.stitches.has(:dec))
        and (@pattern.rounds.is_empty() or has_fewest_corners(@pattern.rounds, round))
    }
  } else {
    @draft == old @draft and @complaint is not none
  }

  claim self == App { ..old self, draft: @draft, complaint: @complaint }

  count = @wanted_count()
    else return @complain("The jar is finished. To go on, type a count and press Tab.")

  below = @pattern.rounds.last() else {
    ring = Count.of(count) else return @complain_of_range(1, max_stitches)
    return @set_draft(suggestion.first_round(ring).shorthand())
  }

  if not can_make(below.makes, count) {
    return @complain_of_range(below.makes.ceil_div(2), min(2 * below.makes, max_stitches))
  }

  @set_draft(suggestion.round_after(@pattern.rounds, count).shorthand())
}

// The count that the outline needs next, or none once the jar is finished.
pub fn App.aim(self) -> Int? {
  // It never asks for a ruffle or a pucker.
  claim if result is some(count) { (count - (@pattern.rounds.last()?.makes else 0)).abs() <= 6 }

  outline = @target.outline()
  if outline.is_finished_by(wall.edges(@pattern.rounds)) { return none }
  outline.aim(wall.top(@pattern.rounds))
}

fn App.complain_of_range(edit self, fewest: Int, most: Int) {
  @complain("This round can only make from {fewest} to {most.with_commas()} stitches.")
}
