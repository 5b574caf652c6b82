import random
import ./jar { Jar }
import ./measurements { Measurements, Number }
import ./my_jar
import ./helpers/samples { AnyJar, bottle, edge_at, square_gauge, tin_gauge, tin_profile }

fn outline_of(profile: Str, gauge: Str = square_gauge) -> Outline {
  my_jar.outline_of(measurements.parse(gauge, profile))
}

test "the gauge turns lengths into stitches and rounds" {
  tin = outline_of(tin_profile, tin_gauge)
  expect tin.count_at(0.0) == 48.0 and tin.rim().height == 24.0 * wall.round_height

  pot = outline_of("9 at 0, 10.5 at 2", "16 sts, 18 rnds per 4 in")
  expect [0.0, 4.5, 9.0, 50.0].map(rounds => pot.count_at(rounds * wall.round_height))
    == [36.0, 39.0, 42.0, 42.0]
}

test "a round is wide or narrow once it's three stitches out" {
  fit_of = [39, 40, 44, 45].map(count => Jar.jam_jar.outline().fit(Edge { count, height: 40.0 }))
  expect fit_of == [:narrow(3), :on_outline, :on_outline, :wide(3)]
}

test "a flat base fits until it's wider than a fixed jar's" {
  expect Jar.honey_pot.outline().fit(Edge { count: 6, height: 0.0 }) == :on_outline
  expect Jar.honey_pot.outline().fit(Edge { count: 36, height: 0.0 }) == :wide(6)
}

test "a round fits any part of the outline within half a round" {
  (count, rounds, fit) = each(
    (54, 20.0, Fit.on_outline),
    (62, 20.5, Fit.on_outline),
    (63, 20.5, Fit.wide(3)),
    (16, 20.0, Fit.on_outline),
    (15, 20.0, Fit.narrow(3)),
    (54, 19.5, Fit.narrow(6)),
    (30, 19.7, Fit.narrow(9)),
    (60, 21.0, Fit.wide(42)),
    (18, 90.0, Fit.on_outline),
  )
  expect outline_of(bottle).fit(edge_at(count, rounds)) == fit
}

test "a ridge or a groove counts, however thin it is" {
  outline = outline_of("30 at 0, 30 at 5, 50 at 5.01, 10 at 5.02, 30 at 5.03, 30 at 9")
  expect [17, 18, 102, 103].map(count => outline.fit(edge_at(count, 10.0)))
    == [:narrow(3), :on_outline, :on_outline, :wide(3)]
}

test "the distance is rounded to whole stitches, as for the other jars" {
  expect outline_of("23.8 at 0, 23.8 at 9").fit(edge_at(50, 3.0)) == :on_outline
  expect outline_of("23.75 at 0, 23.75 at 9").fit(edge_at(50, 3.0)) == :wide(3)
}

test "a flat base fits until it's wider than the jar's" {
  outline = outline_of(bottle)
  expect outline.fit(edge_at(6, 0.0)) == :on_outline and outline.fit(edge_at(66, 0.0)) == :wide(6)
  expect outline.fit(edge_at(6, 1.0)) == :narrow(54)
}

// How many stitches a round is from the nearest part of My jar within half a round, worked out in
// real lengths. It cuts each straight part down to that range of heights, and takes the nearest.
fn plain_excess(measured: Measurements, count: Int, rounds: F64) -> F64 {
  gauge = measured.gauge
  stitch = F64(gauge.length) / F64(gauge.stitches)
  round = F64(gauge.length) / F64(gauge.rounds)
  var levels = measured.profile.map(level => (F64(level.around), F64(level.height)))
  levels.push((levels[levels.size - 1].0, 1e12))

  var excesses = List<F64>()
  for index in 1..levels.size {
    ((low_around, low), (high_around, high)) = (levels[index - 1], levels[index])
    (from, to) = (max(low, (rounds - 0.5) * round), min(high, (rounds + 0.5) * round))
    if from > to { continue }
    ends = [from, to].map(height => {
      F64(count)
        - (low_around + (high_around - low_around) * (height - low) / (high - low)) / stitch
    })

    excesses.append(if ends[0] * ends[1] < 0.0 { [0.0] } else { ends })
  }

  excesses.min_by(excess => excess.abs()) else panic("the outline has no end")
}

type Stray = Int where 1 <= it <= 400

test "the distance from the outline matches a plain model" (jar: AnyJar, count: Stray) {
  measured = jar.measurements() else return
  outline = my_jar.outline_of(measured)
  for point in outline.points {
    for offset in [0.0, 0.3, 0.5, 0.7, 2.0] {
      for rounds in [-offset, offset].map(step => point.height / wall.round_height + step) {
        if rounds < 0.0 { continue }
        expected = plain_excess(measured, count, rounds)
        expect (outline.excess(edge_at(count, rounds)) - expected).abs() < 0.001
      }
    }
  }
}

// The edges of a wall that goes on from `start` to the rim, with the count that's aimed for in each
// round. Every one of those rounds can be made, and none ruffles or puckers.
fn aimed_wall(outline: Outline, start: Edge = wall.center) -> List<Edge> {
  most_rounds = if outline.kind is :fixed { 100 } else { 2_000 }
  var edges = List<Edge>(), edge = start
  while edge.height < outline.rim().height - wall.half_round
      or (outline.kind is :measured and (F64(edge.count) - outline.rim().count).abs() >= 2.5) {
    expect not outline.is_finished_by([edge])
    count = outline.aim(edge)
    expect edges.size < most_rounds and (count - edge.count).abs() <= 6
    expect edge.count == 0 or can_make(edge.count, count)
    edge = edge.next(count)
    edges.push(edge)
  }

  expect outline.is_finished_by([edge])
  edges
}

fn aimed_counts(profile: Str) -> List<Int> {
  aimed_wall(outline_of(profile)).map(edge => Int(edge.count))
}

fn is_followed(outline: Outline) -> Bool {
  aimed_wall(outline).all(edge => outline.fit(edge) is :on_outline)
}

test "aiming makes a flat base, and then keeps to the outline up to the rim" {
  jar = each(Jar.all)
  edges = aimed_wall(jar.outline())
  expect edges[..3].map(edge => edge.count) == [6, 12, 18]
  expect edges.all(edge => jar.outline().fit(edge) is :on_outline)
  expect (edges[edges.size - 1].height - jar.outline().rim().height).abs() <= 3.0
}

type FixedStray = Int where 1 <= it <= 300

test "a wall that has strayed is led to a fixed jar's rim" (
  jar: Jar,
  count: FixedStray,
  tenths: u16,
) {
  start = Edge { count, height: F64(tenths % 900) / 10.0 }
  edges = aimed_wall(jar.outline(), start)
  expect edges.size > 0
  if start.height < 50.0 {
    expect jar.outline().fit(edges[edges.size - 1]) is :on_outline
  }
}

test "aiming never ruffles or puckers" (jar: Jar, count: FixedStray, tenths: u16) {
  expect (jar.outline().aim(Edge { count, height: F64(tenths % 900) / 10.0 }) - count).abs() <= 6
}

test "aiming turns flat along a shoulder, inward or outward" {
  expect aimed_counts(bottle)[28..38] == [60, 60, 54, 48, 42, 36, 30, 24, 18, 18]
  expect aimed_counts("9 at 0, 9 at 1, 21 at 1.01, 21 at 2")
    == [6, 12, 18, 18, 18, 24, 30, 36, 42, 42, 42]
}

test "aiming keeps a straight wall straight, even between two counts" {
  counts = aimed_counts(each("24.2 at 0, 24.2 at 5", "24.25 at 0, 24.25 at 5"))
  expect counts[7..] == List.filled(11, 48)
}

test "a base is made to its full width, though the wall leans in sharply" {
  expect aimed_counts("50 at 0, 10 at 2")[14..18] == [90, 96, 91, 85]
}

type Lean = Int where -40 <= it <= 40

test "on a gentle slope, each round is within a stitch of the outline at its own height" (
  lean: Lean,
) {
  outline = outline_of("48 at 0, {48 + lean} at 10")
  for edge in aimed_wall(outline) {
    if edge.height > 0.0 {
      expect (F64(edge.count) - outline.count_at(edge.height)).abs() <= 1.0
    }
  }
}

test "aiming follows the most awkward jars to the rim" {
  zigzag =
    List.filled_by(12, index => "{if index % 2 == 0 { 150 } else { 3 }} at 0.{index.zero_pad(2)}")
  profile = each(
    "16.5 at 0, 45 at 0.5, 50 at 6",
    "3 at 0, 3 at 0.5",
    "3 at 0, 150 at 0.5",
    "150 at 0, 3 at 0.5",
    "150 at 0, 150 at 100",
    "{zigzag[..11].join(", ")}, 3 at 100"[..],
  )
  expect is_followed(outline_of(profile))
}

test "aiming follows any jar to the rim, with every round on the outline" (jar: AnyJar) {
  if jar.measurements() is some(measured) { expect is_followed(my_jar.outline_of(measured)) }
}

// Generated values lean toward the extremes, so this draws jars evenly, with parts of every slope.
test "aiming follows jars in everyday yarns, with every round on the outline" {
  var rng = random.new(each(0..10))
  for _ in 0..30 {
    var levels = List<Text>(), height = 0
    for _ in 0..1 + rng.below(11) {
      levels.push("{Number.units(600 + rng.below(5_000))} at {Number.units(height)}")
      height += 1 + rng.below([5, 50, 400][rng.below(3)])
    }

    levels.push("20 at {Number.units(height + 100)}")
    gauge = "{10 + rng.below(20)} sts, {10 + rng.below(20)} rnds per 10 cm"
    expect is_followed(outline_of(levels.join(", "), gauge))
  }
}

test "a wall that has strayed is led to the rim" (jar: AnyJar, count: Stray, share: u8) {
  outline = my_jar.outline_of(jar.measurements() else return)
  edges = aimed_wall(outline, Edge { count, height: outline.rim().height * F64(share) / 256.0 })

  // Only a wall of under six stitches has to climb before it can turn flat.
  if count >= 6 and edges.last() is some(top) { expect outline.fit(top) is :on_outline }
}
