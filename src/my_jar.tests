import ./measurements
import ./samples { AnyJar, square_gauge, tin_gauge, tin_profile }

fn outline_of(profile: Str, gauge: Str = square_gauge) -> Outline {
  Outline.new(measurements.parse(gauge, profile))
}

fn edge_at(count: Size, rounds: F64) -> Edge { Edge { count, height: rounds * wall.round_height } }

// Its shoulder turns in from 60 stitches at 20 rounds to 18 stitches at 20.4.
const bottle = "30 at 0, 30 at 10, 9 at 10.2, 9 at 14"

test "the gauge turns lengths into stitches and rounds" {
  tin = outline_of(tin_profile, tin_gauge)
  expect tin.count_at(0.0) == 48.0 and tin.height() == 24.0 * wall.round_height

  pot = outline_of("9 at 0, 10.5 at 2", "16 sts, 18 rnds per 4 in")
  expect [0.0, 4.5, 9.0, 50.0].map(rounds => pot.count_at(rounds * wall.round_height))
    == [36.0, 39.0, 42.0, 42.0]
}

test "a round fits any part of the outline within half a round" {
  (count, rounds, fit) = each(
    (54, 20.0, Fit.on_outline),
    (62, 20.5, Fit.on_outline),
    (63, 20.5, Fit.wide(3)),
    (16, 20.0, Fit.on_outline),
    (15, 20.0, Fit.narrow(3)),
    (54, 19.5, Fit.narrow(6)),
    (30, 19.7, Fit.narrow(9)),
    (60, 21.0, Fit.wide(42)),
    (18, 90.0, Fit.on_outline),
  )
  expect outline_of(bottle).fit(edge_at(count, rounds)) == fit
}

test "a ridge or a groove counts, however thin it is" {
  outline = outline_of("30 at 0, 30 at 5, 50 at 5.01, 10 at 5.02, 30 at 5.03, 30 at 9")
  expect [17, 18, 102, 103].map(count => outline.fit(edge_at(count, 10.0)))
    == [:narrow(3), :on_outline, :on_outline, :wide(3)]
}

test "the distance is rounded to whole stitches, as for the other jars" {
  expect outline_of("23.8 at 0, 23.8 at 9").fit(edge_at(50, 3.0)) == :on_outline
  expect outline_of("23.75 at 0, 23.75 at 9").fit(edge_at(50, 3.0)) == :wide(3)
}

test "a flat base fits until it's wider than the jar's" {
  outline = outline_of(bottle)
  expect outline.fit(edge_at(6, 0.0)) == :on_outline and outline.fit(edge_at(66, 0.0)) == :wide(6)
  expect outline.fit(edge_at(6, 1.0)) == :narrow(54)
}

// The ticket's rule in real lengths. It cuts each straight part down to the half round on either
// side, and takes the nearest. The answer is in stitches.
fn plain_excess(measured: Measurements, count: Int, rounds: F64) -> F64 {
  gauge = measured.gauge
  stitch = F64(gauge.length) / F64(gauge.stitches)
  round = F64(gauge.length) / F64(gauge.rounds)
  var levels = measured.profile.map(level => (F64(level.around), F64(level.height)))
  levels.push((levels[levels.size - 1].0, 1e12))

  var excesses = List<F64>()
  for index in 1..levels.size {
    ((low_around, low), (high_around, high)) = (levels[index - 1], levels[index])
    (from, to) = (max(low, (rounds - 0.5) * round), min(high, (rounds + 0.5) * round))
    if from > to { continue }
    ends = [from, to].map(height => {
      F64(count)
        - (low_around + (high_around - low_around) * (height - low) / (high - low)) / stitch
    })

    excesses.append(if ends[0] * ends[1] < 0.0 { [0.0] } else { ends })
  }

  excesses.min_by(excess => excess.abs()) else panic("the outline has no end")
}

type Stray = Int where 1 <= it <= 400

test "the distance from the outline matches a plain model" (jar: AnyJar, count: Stray) {
  measured = jar.measurements() else return
  outline = Outline.new(measured)
  for point in outline.points {
    for offset in [0.0, 0.3, 0.5, 0.7, 2.0] {
      for rounds in [-offset, offset].map(step => point.height / wall.round_height + step) {
        if rounds < 0.0 { continue }
        expected = plain_excess(measured, count, rounds)
        expect (outline.excess(edge_at(count, rounds)) - expected).abs() < 0.001
      }
    }
  }
}
