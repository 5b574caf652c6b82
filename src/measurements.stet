// The learner's gauge and the size of their own jar, as they're typed in the form and saved.
import ./shorthand { with_plain_spaces }

// These limits come from README.md.
const fewest_measurements = 2
const most_measurements = 12
const fewest_stitches = 6
const most_stitches = 300
const fewest_rounds = 1
const most_rounds = 200

pub type Hundredths = Decimal(2)
pub type Number = Hundredths where 0 <= it < 1000
pub type Positive = Hundredths where 0 < it < 1000

pub table Unit | symbol: Str {
  centimeters  | "cm"
  inches       | "in"
}

// How many stitches and how many rounds fill the same length.
pub data Gauge { stitches: Positive, rounds: Positive, length: Positive, unit: Unit }

// Both are in the gauge's unit.
pub data Measurement { around: Number, height: Number }

// The profile goes from the base to the rim.
pub type Measurements { pub readonly gauge: Gauge, pub readonly profile: List<Measurement> }
  claim is_jar(@gauge, @profile)

// Whether the form should accept these. It multiplies out the gauge, so that nothing is rounded.
pub spec fn is_jar(gauge: Gauge, profile: [Measurement]) -> Bool {
  length = gauge.length.units
  2 <= profile.size <= 12
    and profile[0].height == 0
    and every index in 1..profile.size { profile[index - 1].height < profile[index].height }
    and every measured in profile {
      600 * length <= measured.around.units * gauge.stitches.units <= 30_000 * length
    }
    and 100 * length
      <= profile[profile.size - 1].height.units * gauge.rounds.units
      <= 20_000 * length
}

pub table Field | label: Str              | example: Str {
  gauge         | "Gauge"                 | "20 sts, 24 rnds per 10 cm"
  profile       | "Around at each height" | "24 at 0, 26 at 2, 26 at 9, 21 at 10.5"
}

pub data Mistake { field: Field, reason: Text }

pub fn Mistake.message(self) -> Text { "{@field.label}: {@reason}" }

pub fn Measurements.new(gauge: Gauge, take profile: List<Measurement>) -> Measurements {
  claim succeeds == is_jar(gauge, old profile)
  claim if succeeds { result.gauge == gauge and result.profile == old profile }

  if not fewest_measurements <= profile.size <= most_measurements {
    fail misfit(
      "Give {fewest_measurements} to {most_measurements} measurements, not {profile.size}."
    )
  }

  if profile[0].height != 0 { fail misfit("The first height has to be 0, for the base.") }
  for index in 1..profile.size {
    (low, high) = (profile[index - 1].height, profile[index].height)
    if low >= high {
      fail misfit("Heights have to rise, but {tidy(high)} follows {tidy(low)}.")
    }
  }

  for measured in profile {
    if out_of_range(measured.around, gauge.stitches, gauge, fewest_stitches, most_stitches)
        is some(side) {
      fail misfit(
        "In this yarn, {tidy(measured.around)} {gauge.unit.symbol} around is too {side.name}. It has to be {fewest_stitches} to {most_stitches} stitches."
      )
    }
  }

  rim = profile[profile.size - 1].height
  if out_of_range(rim, gauge.rounds, gauge, fewest_rounds, most_rounds) is some(side) {
    fail misfit(
      "In this yarn, a rim {tidy(rim)} {gauge.unit.symbol} high is too {side.name}. It has to be {fewest_rounds} to {most_rounds} rounds."
    )
  }

  Measurements { gauge, profile }
}

fn misfit(take reason: Text) -> Mistake { Mistake { field: :profile, reason } }

type Side = small | large

// Whether a length takes too few or too many stitches or rounds, where `rate` fill the gauge's.
fn out_of_range(length: Number, rate: Positive, gauge: Gauge, fewest: Int, most: Int) -> Side? {
  (taken, one) = (length.units * rate.units, 100 * gauge.length.units)
  if taken < fewest * one { :small } else if taken > most * one { :large } else { none }
}

// Reads the form's two fields.
pub fn parse(gauge: Str, profile: Str) -> Measurements {
  Measurements.new(parse_gauge(gauge), parse_profile(profile))
}

fn parse_gauge(text: Str) -> Gauge {
  plain = with_plain_spaces(text).lower_ascii()
  (before_comma, some(after_comma)) = plain.cut(',') else fail misspelled(:gauge)
  stitches = before_comma.trim().strip_suffix("sts") else fail misspelled(:gauge)
  (rounds, some(after_rounds)) = after_comma.cut_text("rnds") else fail misspelled(:gauge)
  swatch = after_rounds.trim().strip_prefix("per") else fail misspelled(:gauge)
  unit = Unit.all.first_where(unit => swatch.ends_with(unit.symbol))
    else fail Mistake { field: :gauge, reason: "It has to end with its unit, cm or in." }

  Gauge {
    stitches: parse_positive(stitches),
    rounds: parse_positive(rounds),
    length: parse_positive(swatch.trim_suffix(unit.symbol)),
    unit,
  }
}

fn parse_positive(text: Str) -> Positive {
  Positive.of(parse_number(text, :gauge))
    else fail Mistake { field: :gauge, reason: "Its numbers have to be above zero." }
}

fn parse_profile(text: Str) -> List<Measurement> {
  plain = with_plain_spaces(text).lower_ascii()
  var profile = List<Measurement>()
  for part in plain.split(',') { profile.push(parse_measurement(part)) }
  profile
}

fn parse_measurement(text: Str) -> Measurement {
  (around, some(height)) = text.cut_text("at") else fail misspelled(:profile)
  Measurement { around: parse_number(around, :profile), height: parse_number(height, :profile) }
}

fn misspelled(field: Field) -> Mistake {
  Mistake { field, reason: "Write it like {field.example}." }
}

fn parse_number(text: Str, field: Field) -> Number {
  typed = text.trim()
  if typed.is_empty() { fail Mistake { field, reason: "A number is missing." } }

  // `read` alone would also take a sign, an exponent or more decimals that are zeros.
  is_plain =
    typed.bytes.all(byte => byte.is_digit() or byte == '.') and (typed.cut('.').1 else "").size <= 2
  if is_plain and Hundredths.read(typed) is some(value) and Number.of(value) is some(number) {
    return number
  }

  fail Mistake {
    field,
    reason: "\"{typed}\" isn't a number from 0 to 999.99, with two decimals at most.",
  }
}

// The field in the spelling that's saved.
pub fn Measurements.text(self, field: Field) -> Text {
  match field {
    :gauge => @gauge.text()
    :profile => @profile.map(measured => measured.text()).join(", ")
  }
}

fn Gauge.text(self) -> Text {
  "{tidy(@stitches)} sts, {tidy(@rounds)} rnds per {tidy(@length)} {@unit.symbol}"
}

fn Measurement.text(self) -> Text { "{tidy(@around)} at {tidy(@height)}" }

fn tidy(number: Hundredths) -> Text { number.text().without_trailing_zeros() }
