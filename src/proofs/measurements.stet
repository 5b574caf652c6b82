// Why the spelling that `Measurements.text` writes is read back as the same numbers.
part of measurements

// That spelling as bytes, which is how proofs see it.
pub spec fn spelled_field(measured: Measurements, field: Field) -> List<u8> {
  if field is :gauge { spelled_gauge(measured.gauge) } else { spelled_profile(measured.profile) }
}

spec fn spelled_gauge(gauge: Gauge) -> List<u8> {
  spelled_number(gauge.stitches) + " sts," + spelled_rounds(gauge)
}

spec fn spelled_rounds(gauge: Gauge) -> List<u8> {
  " " + spelled_number(gauge.rounds) + " rnds " + spelled_swatch(gauge)
}

spec fn spelled_swatch(gauge: Gauge) -> List<u8> {
  "per " + spelled_number(gauge.length) + " " + gauge.unit.symbol
}

spec fn spelled_profile(profile: [Measurement]) -> List<u8> {
  profile.map(spelled_measurement).join(", ")
}

spec fn spelled_measurement(level: Measurement) -> List<u8> {
  spelled_number(level.around) + " at " + spelled_number(level.height)
}

spec fn spelled_number(number: Number) -> List<u8> {
  (whole, part) = (number.units / 100, number.units % 100)
  if part == 0 { return decimal(whole) }
  decimal(whole) + "." + if part % 10 == 0 { decimal(part / 10) } else { zero_padded(part, 2) }
}

spec fn is_numeral(text: [u8]) -> Bool {
  text.size > 0 and every byte in text { byte is '0'..='9' | '.' }
}

proof fn number_is_plain(number: Number) { claim is_numeral(spelled_number(number)) }

proof fn number_is_read(number: Number) {
  claim spelled_number(number).cut('.').0 == decimal(number.units / 100)
  claim decimal(number.units / 100).parse_digits(10) == number.units / 100
  claim if spelled_number(number).cut('.').1 is some(decimals) {
    decimals.parse_digits(10) is some(part)
      and 1 <= decimals.size <= 2
      and number.units % 100 == if decimals.size == 1 { 10 * part } else { part }
  } else {
    number.units % 100 == 0
  }
}

// It's lower case, is on one line, and has nothing to trim.
pub spec fn is_tidy(text: [u8]) -> Bool {
  shorthand.is_lower_case(text) and text.size > 0 and text[0] != ' ' and text[text.size - 1] != ' '
}

proof fn numeral_is_trimmed(text: [u8]) {
  require is_numeral(text)
  claim text.trim() == text
    and (text + " ").trim() == text
    and (" " + text).trim() == text
    and (" " + text + " ").trim() == text
}

proof fn measurement_is_cut(level: Measurement) {
  claim is_tidy(spelled_measurement(level)) and not spelled_measurement(level).has(',')
  claim first_split_index(spelled_measurement(level), "at", 0)
    == spelled_number(level.around).size + 1
  claim (spelled_number(level.around) + " ").trim() == spelled_number(level.around)
  claim (" " + spelled_number(level.height)).trim() == spelled_number(level.height)

  number_is_plain(level.around)
  numeral_is_trimmed(spelled_number(level.height))
}

spec fn are_parts_of(parts: [List<u8>], profile: [Measurement]) -> Bool {
  parts.size == profile.size
    and every index, part in parts { part.trim() == spelled_measurement(profile[index]) }
}

proof fn profile_splits(profile: [Measurement]) {
  require profile.size > 0
  claim is_tidy(spelled_profile(profile))
  claim are_parts_of(spelled_profile(profile).parts(','), profile)
  decreases profile.size

  (lower, last) = (profile[..profile.size - 1], profile[profile.size - 1])
  measurement_is_cut(last)
  if lower.size > 0 {
    profile_splits(lower)
    prove spelled_profile(profile)
      == spelled_profile(lower) + [','] + (" " + spelled_measurement(last))
    parts_join(spelled_profile(lower), ',', " " + spelled_measurement(last))
  }
}

proof fn gauge_is_cut(gauge: Gauge) {
  claim is_tidy(spelled_gauge(gauge))
  claim spelled_gauge(gauge).cut(',').0.trim() == spelled_number(gauge.stitches) + " sts"
  claim spelled_gauge(gauge).cut(',').1 == some(spelled_rounds(gauge))
  claim first_split_index(spelled_rounds(gauge), "rnds", 0) == spelled_number(gauge.rounds).size + 2
  claim (" " + spelled_swatch(gauge)).trim() == spelled_swatch(gauge)

  number_is_plain(gauge.stitches)
  number_is_plain(gauge.rounds)
  number_is_plain(gauge.length)
}

pub proof fn field_is_tidy(measured: Measurements, field: Field) {
  claim is_tidy(spelled_field(measured, field))

  gauge_is_cut(measured.gauge)
  profile_splits(measured.profile)
}
