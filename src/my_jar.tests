import random
import ./measurements { Number }
import ./samples { AnyJar, square_gauge, tin_gauge, tin_profile }

fn outline_of(profile: Str, gauge: Str = square_gauge) -> Outline {
  Outline.new(measurements.parse(gauge, profile))
}

fn edge_at(count: Size, rounds: F64) -> Edge { Edge { count, height: rounds * wall.round_height } }

// Its shoulder turns in from 60 stitches at 20 rounds to 18 stitches at 20.4.
const bottle = "30 at 0, 30 at 10, 9 at 10.2, 9 at 14"

test "the gauge turns lengths into stitches and rounds" {
  tin = outline_of(tin_profile, tin_gauge)
  expect tin.count_at(0.0) == 48.0 and tin.height() == 24.0 * wall.round_height

  pot = outline_of("9 at 0, 10.5 at 2", "16 sts, 18 rnds per 4 in")
  expect [0.0, 4.5, 9.0, 50.0].map(rounds => pot.count_at(rounds * wall.round_height))
    == [36.0, 39.0, 42.0, 42.0]
}

test "a round fits any part of the outline within half a round" {
  (count, rounds, fit) = each(
    (54, 20.0, Fit.on_outline),
    (62, 20.5, Fit.on_outline),
    (63, 20.5, Fit.wide(3)),
    (16, 20.0, Fit.on_outline),
    (15, 20.0, Fit.narrow(3)),
    (54, 19.5, Fit.narrow(6)),
    (30, 19.7, Fit.narrow(9)),
    (60, 21.0, Fit.wide(42)),
    (18, 90.0, Fit.on_outline),
  )
  expect outline_of(bottle).fit(edge_at(count, rounds)) == fit
}

test "a ridge or a groove counts, however thin it is" {
  outline = outline_of("30 at 0, 30 at 5, 50 at 5.01, 10 at 5.02, 30 at 5.03, 30 at 9")
  expect [17, 18, 102, 103].map(count => outline.fit(edge_at(count, 10.0)))
    == [:narrow(3), :on_outline, :on_outline, :wide(3)]
}

test "the distance is rounded to whole stitches, as for the other jars" {
  expect outline_of("23.8 at 0, 23.8 at 9").fit(edge_at(50, 3.0)) == :on_outline
  expect outline_of("23.75 at 0, 23.75 at 9").fit(edge_at(50, 3.0)) == :wide(3)
}

test "a flat base fits until it's wider than the jar's" {
  outline = outline_of(bottle)
  expect outline.fit(edge_at(6, 0.0)) == :on_outline and outline.fit(edge_at(66, 0.0)) == :wide(6)
  expect outline.fit(edge_at(6, 1.0)) == :narrow(54)
}

// The ticket's rule in real lengths. It cuts each straight part down to the half round on either
// side, and takes the nearest. The answer is in stitches.
fn plain_excess(measured: Measurements, count: Int, rounds: F64) -> F64 {
  gauge = measured.gauge
  stitch = F64(gauge.length) / F64(gauge.stitches)
  round = F64(gauge.length) / F64(gauge.rounds)
  var levels = measured.profile.map(level => (F64(level.around), F64(level.height)))
  levels.push((levels[levels.size - 1].0, 1e12))

  var excesses = List<F64>()
  for index in 1..levels.size {
    ((low_around, low), (high_around, high)) = (levels[index - 1], levels[index])
    (from, to) = (max(low, (rounds - 0.5) * round), min(high, (rounds + 0.5) * round))
    if from > to { continue }
    ends = [from, to].map(height => {
      F64(count)
        - (low_around + (high_around - low_around) * (height - low) / (high - low)) / stitch
    })

    excesses.append(if ends[0] * ends[1] < 0.0 { [0.0] } else { ends })
  }

  excesses.min_by(excess => excess.abs()) else panic("the outline has no end")
}

type Stray = Int where 1 <= it <= 400

test "the distance from the outline matches a plain model" (jar: AnyJar, count: Stray) {
  measured = jar.measurements() else return
  outline = Outline.new(measured)
  for point in outline.points {
    for offset in [0.0, 0.3, 0.5, 0.7, 2.0] {
      for rounds in [-offset, offset].map(step => point.height / wall.round_height + step) {
        if rounds < 0.0 { continue }
        expected = plain_excess(measured, count, rounds)
        expect (outline.excess(edge_at(count, rounds)) - expected).abs() < 0.001
      }
    }
  }
}

// The edges of a wall that goes on from `start` to the rim, with the count that's aimed for in each
// round. Every one of those rounds can be made, and none ruffles or puckers.
fn aimed_wall(outline: Outline, start: Edge = wall.center) -> List<Edge> {
  var edges = List<Edge>(), edge = start
  while edge.height < outline.height() - wall.half_round
      or (F64(edge.count) - outline.rim().count).abs() >= 2.5 {
    count = outline.aim(edge)
    expect edges.size < 2_000 and (count - edge.count).abs() <= 6
    expect edge.count == 0 or can_make(edge.count, count)
    edge = edge.next(count)
    edges.push(edge)
  }

  expect outline.is_finished_by(edge)
  edges
}

fn aimed_counts(profile: Str) -> List<Int> {
  aimed_wall(outline_of(profile)).map(edge => Int(edge.count))
}

fn is_followed(outline: Outline) -> Bool {
  aimed_wall(outline).all(edge => outline.fit(edge) is :on_outline)
}

test "aiming turns flat along a shoulder, inward or outward" {
  expect aimed_counts(bottle)[28..38] == [60, 60, 54, 48, 42, 36, 30, 24, 18, 18]
  expect aimed_counts("9 at 0, 9 at 1, 21 at 1.01, 21 at 2")
    == [6, 12, 18, 18, 18, 24, 30, 36, 42, 42, 42]
}

test "aiming keeps a straight wall straight, even between two counts" {
  counts = aimed_counts(each("24.2 at 0, 24.2 at 5", "24.25 at 0, 24.25 at 5"))
  expect counts[7..] == List.filled(11, 48)
}

test "a base is made to its full width, though the wall leans in sharply" {
  expect aimed_counts("50 at 0, 10 at 2")[14..18] == [90, 96, 91, 85]
}

type Lean = Int where -40 <= it <= 40

test "on a gentle slope, each round is within a stitch of the outline at its own height" (
  lean: Lean,
) {
  outline = outline_of("48 at 0, {48 + lean} at 10")
  for edge in aimed_wall(outline) {
    if edge.height > 0.0 {
      expect (F64(edge.count) - outline.count_at(edge.height)).abs() <= 1.0
    }
  }
}

test "aiming follows the most awkward jars to the rim" {
  zigzag =
    List.filled_by(12, index => "{if index % 2 == 0 { 150 } else { 3 }} at 0.{index.zero_pad(2)}")
  profile = each(
    "16.5 at 0, 45 at 0.5, 50 at 6",
    "3 at 0, 3 at 0.5",
    "3 at 0, 150 at 0.5",
    "150 at 0, 3 at 0.5",
    "150 at 0, 150 at 100",
    "{zigzag[..11].join(", ")}, 3 at 100"[..],
  )
  expect is_followed(outline_of(profile))
}

test "aiming follows any jar to the rim, with every round on the outline" (jar: AnyJar) {
  if jar.measurements() is some(measured) { expect is_followed(Outline.new(measured)) }
}

// Generated values lean toward the extremes, so this draws jars evenly, with parts of every slope.
test "aiming follows jars in everyday yarns, with every round on the outline" {
  var rng = random.new(each(0..10))
  for _ in 0..30 {
    var levels = List<Text>(), height = 0
    for _ in 0..1 + rng.below(11) {
      levels.push("{Number.units(600 + rng.below(5_000))} at {Number.units(height)}")
      height += 1 + rng.below([5, 50, 400][rng.below(3)])
    }

    levels.push("20 at {Number.units(height + 100)}")
    gauge = "{10 + rng.below(20)} sts, {10 + rng.below(20)} rnds per 10 cm"
    expect is_followed(outline_of(levels.join(", "), gauge))
  }
}

test "a wall that has strayed is led to the rim" (jar: AnyJar, count: Stray, share: u8) {
  outline = Outline.new(jar.measurements() else return)
  edges = aimed_wall(outline, Edge { count, height: outline.height() * F64(share) / 256.0 })

  // Only a wall of under six stitches has to climb before it can turn flat.
  if count >= 6 and edges.last() is some(top) { expect outline.fit(top) is :on_outline }
}

// Tenths of the length that this many stitches or rounds take, in whole numbers, with halves up.
fn plain_length(amount: Int, rate: Number, gauge: Gauge) -> Text {
  tenths = (20 * amount * gauge.length.units + rate.units) / (2 * rate.units)
  "{tenths / 10}.{tenths % 10} {gauge.unit.symbol}"
}

test "a real size has one decimal, with halves rounded up" {
  gauge = measurements.parse("20 sts, 40 rnds per 1 in", "1 at 0, 1 at 1").gauge

  // Each of these is a half, which `to_fixed` alone would round down.
  expect real_size(gauge, edge_at(3, 14.0)) == "0.2 in around, 0.4 in high"
  expect real_size(gauge, edge_at(29, 58.0)) == "1.5 in around, 1.5 in high"
}

test "a real size matches one in whole numbers" (gauge: Gauge, count: round.Count, rounds: u16) {
  (around, high) =
    (plain_length(count, gauge.stitches, gauge), plain_length(rounds, gauge.rounds, gauge))
  expect real_size(gauge, edge_at(count, F64(rounds))) == "{around} around, {high} high"
}
