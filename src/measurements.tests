import ./helpers/samples { AnyJar, Space, respaced, square_gauge, tin_gauge, tin_profile }

fn tidied(gauge: Str, profile: Str) -> List<Text> {
  measured = parse(gauge, profile)
  Field.all.map(field => measured.text(field))
}

fn refusal(gauge: Str, profile: Str) -> Text {
  _ = parse(gauge, profile) catch mistake { return mistake.message() }
  "accepted"
}

// Measurements that are 24 around, at heights 0, 1, 2 and so on.
fn tube(count: Size) -> Text { List.filled_by(count, height => "24 at {height}").join(", ") }

test "the examples are accepted, in the spelling that's saved" {
  examples = Field.all.map(field => "{field.example}")
  expect tidied(examples[0], examples[1]) == examples
}

test "case, spaces and needless zeros don't matter" (spaces: [Space; 3]) {
  (gauge, profile) = each(
    ("20 STS,24 rnds per 10.0 cm", "24.00 at 0,  24 at 10"),
    ("  020  Sts , 24.  RNDS  Per  10  CM ", " 24  AT  .0 , 24 At 10.00 "),
    ("20sts,24rnds per10cm", "24at0,24at10"),
  )
  expect tidied(respaced(gauge, spaces), respaced(profile, spaces)) == [tin_gauge, tin_profile]
}

test "decimals are kept exactly" {
  expect tidied("16.05 sts, 18.10 rnds per 4 in", "9.99 at 0, 10.50 at 0.05, 10 at 20")
    == ["16.05 sts, 18.1 rnds per 4 in", "9.99 at 0, 10.5 at 0.05, 10 at 20"]
}

test "a jar may be just at the limits" {
  profile = each("3 at 0, 3 at 0.5", "150 at 0, 150 at 100", tube(12)[..])
  expect refusal(square_gauge, profile) == "accepted"

  // In floating point, this jar would be just under 6 stitches and 1 round.
  expect refusal("0.6 sts, 0.1 rnds per 0.07 in", "0.7 at 0, 35 at 0.7") == "accepted"
  expect refusal("300 sts, 200 rnds per 999.99 cm", "999.99 at 0, 20 at 999.99") == "accepted"
}

test "a jar that doesn't fit the rules is refused, with the reason" {
  (profile, reason) = each(
    ("2.99 at 0, 24 at 10", "In this yarn, 2.99 cm around is too small. It has to be 6 to 300"),
    ("24 at 0, 150.01 at 10", "In this yarn, 150.01 cm around is too large."),
    ("24 at 0, 24 at 0.49", "In this yarn, a rim 0.49 cm high is too small. It has to be 1 to 200"),
    ("24 at 0, 24 at 100.01", "In this yarn, a rim 100.01 cm high is too large."),
    ("24 at 0", "Give 2 to 12 measurements, not 1."),
    (tube(13)[..], "Give 2 to 12 measurements, not 13."),
    ("24 at 1, 24 at 10", "The first height has to be 0"),
    ("24 at 0, 26 at 5, 24 at 5", "Heights have to rise, but 5 follows 5."),
    ("24 at 0, 26 at 5, 24 at 4.5", "Heights have to rise, but 4.5 follows 5."),
    ("24.125 at 0, 24 at 10", "\"24.125\" isn't a number from 0 to 999.99"),
    ("24 at 0, 24 at", "A number is missing."),
    ("24 at 0, 24 at 10,5", "Write it like 24 at 0"),
    ("24 at 0, 24 at 10,", "Write it like 24 at 0"),
    ("", "Write it like 24 at 0"),
  )
  expect refusal(square_gauge, profile).starts_with("Around at each height: {reason}")
}

test "a bad gauge is refused, ahead of anything in the other field" {
  (gauge, reason) = each(
    ("0 sts, 20 rnds per 10 cm", "Its numbers have to be above zero."),
    ("20 sts, 0.00 rnds per 10 cm", "Its numbers have to be above zero."),
    ("20 sts, 20 rnds per 0 cm", "Its numbers have to be above zero."),
    ("20 sts, 20 rnds per 10 mm", "It has to end with its unit, cm or in."),
    ("20 rnds, 20 sts per 10 cm", "Write it like 20 sts, 24 rnds per 10 cm."),
    ("", "Write it like 20 sts, 24 rnds per 10 cm."),
  )
  expect refusal(gauge, each(tin_profile, "")) == "Gauge: {reason}"
}

test "a number is plain digits, under 1,000, with two decimals at most" {
  number = each("1000", "10.000", "+10", "-0", "1e1", "1 0", "1.0.", ".", "١٠", "9".repeat(25)[..])
  reason = "\"{number}\" isn't a number from 0 to 999.99, with two decimals at most."
  expect refusal("20 sts, 20 rnds per {number} cm", tin_profile) == "Gauge: {reason}"
  expect refusal(tin_gauge, "24 at 0, 24 at {number}") == "Around at each height: {reason}"
}

test "any jar reads back exactly, with no needless zeros" (jar: AnyJar) {
  measured = jar.measurements() else return
  (gauge, profile) = (measured.text(:gauge), measured.text(:profile))
  expect parse(gauge, profile) == measured
  for word in "{gauge} {profile}".replace(",", "").words() {
    if word.contains(".") { expect not word.ends_with("0") and not word.ends_with(".") }
  }
}
