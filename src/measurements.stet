// The learner's gauge and the size of their own jar, as they're typed in the form and saved.
part proofs/measurements

import ./shorthand { with_plain_spaces }

// These limits come from README.md.
const fewest_measurements = 2
const most_measurements = 12
const fewest_stitches = 6
const most_stitches = 300
const fewest_rounds = 1
const most_rounds = 200

pub type Hundredths = Decimal(2)
pub type Number = Hundredths where 0 <= it < 1000
pub type Positive = Hundredths where 0 < it < 1000

pub table Unit | symbol: Str {
  centimeters  | "cm"
  inches       | "in"
}

// How many stitches and how many rounds fill the same length.
pub data Gauge { stitches: Positive, rounds: Positive, length: Positive, unit: Unit }

// Both are in the gauge's unit.
pub data Measurement { around: Number, height: Number }

// The profile goes from the base to the rim.
pub type Measurements { pub readonly gauge: Gauge, pub readonly profile: List<Measurement> }
  claim is_jar(@gauge, @profile)

// Whether the form should accept these. It multiplies out the gauge, so that nothing is rounded.
pub spec fn is_jar(gauge: Gauge, profile: [Measurement]) -> Bool {
  length = gauge.length.units
  2 <= profile.size <= 12
    and profile[0].height == 0
    and every index in 1..profile.size { profile[index - 1].height < profile[index].height }
    and every measured in profile {
      600 * length <= measured.around.units * gauge.stitches.units <= 30_000 * length
    }
    and 100 * length
      <= profile[profile.size - 1].height.units * gauge.rounds.units
      <= 20_000 * length
}

pub table Field | label: Str              | example: Str {
  gauge         | "Gauge"                 | "20 sts, 24 rnds per 10 cm"
  profile       | "Around at each height" | "24 at 0, 26 at 2, 26 at 9, 21 at 10.5"
}

pub data Mistake { field: Field, reason: Text }

pub fn Mistake.message(self) -> Text { "{@field.label}: {@reason}" }

pub fn Measurements.new(gauge: Gauge, take profile: List<Measurement>) -> Measurements {
  claim succeeds == is_jar(gauge, old profile)
  claim if succeeds { result.gauge == gauge and result.profile == old profile }

  if not fewest_measurements <= profile.size <= most_measurements {
    fail misfit(
      "Give {fewest_measurements} to {most_measurements} measurements, not {profile.size}."
    )
  }

  if profile[0].height != 0 { fail misfit("The first height has to be 0, for the base.") }
  for index in 1..profile.size {
    (low, high) = (profile[index - 1].height, profile[index].height)
    if low >= high {
      fail misfit("Heights have to rise, but {tidy(high)} follows {tidy(low)}.")
    }
  }

  for measured in profile {
    if out_of_range(measured.around, gauge.stitches, gauge, fewest_stitches, most_stitches)
        is some(side) {
      fail misfit(
        "In this yarn, {tidy(measured.around)} {gauge.unit.symbol} around is too {side.name}. It has to be {fewest_stitches} to {most_stitches} stitches."
      )
    }
  }

  rim = profile[profile.size - 1].height
  if out_of_range(rim, gauge.rounds, gauge, fewest_rounds, most_rounds) is some(side) {
    fail misfit(
      "In this yarn, a rim {tidy(rim)} {gauge.unit.symbol} high is too {side.name}. It has to be {fewest_rounds} to {most_rounds} rounds."
    )
  }

  Measurements { gauge, profile }
}

fn misfit(take reason: Text) -> Mistake { Mistake { field: :profile, reason } }

type Side = small | large

// Whether a length takes too few or too many stitches or rounds, where `rate` fill the gauge's.
fn out_of_range(length: Number, rate: Positive, gauge: Gauge, fewest: Int, most: Int) -> Side? {
  (taken, one) = (length.units * rate.units, 100 * gauge.length.units)
  if taken < fewest * one { :small } else if taken > most * one { :large } else { none }
}

// Reads the form's two fields.
pub fn parse(gauge: Str, profile: Str) -> Measurements {
  // What's saved, and what the form opens with, is read back exactly.
  claim every measured: Measurements {
    if gauge == spelled_field(measured, :gauge) and profile == spelled_field(measured, :profile) {
      succeeds and result == measured
    }
  }

  Measurements.new(parse_gauge(gauge), parse_profile(profile))
}

fn parse_gauge(text: Str) -> Gauge {
  claim every gauge: Gauge {
    if text == spelled_gauge(gauge) { succeeds and result == gauge }
  } by {
    gauge_is_cut(gauge)
    numeral_is_trimmed(spelled_number(gauge.length))
  }

  plain = with_plain_spaces(text).lower_ascii()
  (before_comma, some(after_comma)) = plain.cut(',') else fail misspelled(:gauge)
  stitches = before_comma.trim().strip_suffix("sts") else fail misspelled(:gauge)
  prove every gauge: Gauge {
    if text == spelled_gauge(gauge) {
      stitches.trim() == spelled_number(gauge.stitches) and after_comma == spelled_rounds(gauge)
    }
  } by {
    gauge_is_cut(gauge)
    numeral_is_trimmed(spelled_number(gauge.stitches))
  }

  (rounds, some(after_rounds)) = after_comma.cut_text("rnds") else fail misspelled(:gauge)
  swatch = after_rounds.trim().strip_prefix("per") else fail misspelled(:gauge)
  prove every gauge: Gauge {
    if text == spelled_gauge(gauge) {
      rounds.trim() == spelled_number(gauge.rounds)
        and swatch == " " + spelled_number(gauge.length) + " " + gauge.unit.symbol
    }
  } by {
    numeral_is_trimmed(spelled_number(gauge.rounds))
  }

  unit = Unit.all.first_where(unit => swatch.ends_with(unit.symbol))
    else fail Mistake { field: :gauge, reason: "It has to end with its unit, cm or in." }

  Gauge {
    stitches: parse_positive(stitches),
    rounds: parse_positive(rounds),
    length: parse_positive(swatch.trim_suffix(unit.symbol)),
    unit,
  }
}

fn parse_positive(text: Str) -> Positive {
  claim every number: Positive {
    if text.trim() == spelled_number(number) { succeeds and result == number }
  }

  Positive.of(parse_number(text, :gauge))
    else fail Mistake { field: :gauge, reason: "Its numbers have to be above zero." }
}

fn parse_profile(text: Str) -> List<Measurement> {
  claim every measured: Measurements {
    if text == spelled_profile(measured.profile) { succeeds and result == measured.profile }
  }

  plain = with_plain_spaces(text).lower_ascii()
  parts = plain.split(',').list()
  prove every measured: Measurements {
    if text == spelled_profile(measured.profile) { are_parts_of(parts, measured.profile) }
  } by {
    profile_splits(measured.profile)
  }

  var profile = List<Measurement>()
  for index, part in parts {
    invariant every measured: Measurements {
      if text == spelled_profile(measured.profile) { profile == measured.profile[..index] }
    }

    profile.push(parse_measurement(part.trim()))
  }

  profile
}

fn parse_measurement(text: Str) -> Measurement {
  claim every level: Measurement {
    if text == spelled_measurement(level) { succeeds and result == level }
  } by {
    measurement_is_cut(level)
  }

  (around, some(height)) = text.cut_text("at") else fail misspelled(:profile)
  Measurement { around: parse_number(around, :profile), height: parse_number(height, :profile) }
}

fn misspelled(field: Field) -> Mistake {
  Mistake { field, reason: "Write it like {field.example}." }
}

fn parse_number(text: Str, field: Field) -> Number {
  claim every number: Number {
    if text.trim() == spelled_number(number) { succeeds and result == number }
  }

  typed = text.trim()
  if typed.is_empty() { fail Mistake { field, reason: "A number is missing." } }

  number_in(typed) else fail Mistake {
    field,
    reason: "\"{typed}\" isn't a number from 0 to 999.99, with two decimals at most.",
  }
}

// `Hundredths.read` would also take a sign, an exponent or more decimals that are zeros.
fn number_in(typed: Str) -> Number? {
  claim every number: Number {
    if typed == spelled_number(number) { result == number }
  } by {
    number_is_read(number)
  }

  (before, after) = typed.cut('.')
  decimals = after else ""
  whole = if before.is_empty() { 0 } else { try before.parse_digits(10) }
  part = if decimals.is_empty() { 0 } else { try decimals.parse_digits(10) }
  if typed == "." or whole >= 1000 or decimals.size > 2 { return none }
  Number.units(100 * whole + if decimals.size == 1 { 10 * part } else { part })
}

// The field in the spelling that's saved.
pub fn Measurements.text(self, field: Field) -> Text {
  claim result == spelled_field(self, field)

  match field {
    :gauge => @gauge.text()
    :profile => @profile.map(measured => measured.text()).join(", ")
  }
}

fn Gauge.text(self) -> Text {
  claim result == spelled_gauge(self)

  "{tidy(@stitches)} sts, {tidy(@rounds)} rnds per {tidy(@length)} {@unit.symbol}"
}

fn Measurement.text(self) -> Text {
  claim result == spelled_measurement(self)

  "{tidy(@around)} at {tidy(@height)}"
}

// With no needless zeros.
fn tidy(number: Number) -> Text {
  claim result == spelled_number(number)

  (whole, part) = (number.units / 100, number.units % 100)
  if part == 0 { return "{whole}" }
  if part % 10 == 0 { "{whole}.{part / 10}" } else { "{whole}.{part.zero_pad(2)}" }
}
