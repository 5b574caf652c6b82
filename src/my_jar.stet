// The learner's own jar. Their gauge turns real lengths into the units of wall.stet, and back.
import math { tau }
import ./measurements { Gauge, Measurements }
import ./outline { Outline }
import ./wall { Edge, Point, flat_change }

pub fn outline_of(measured: Measurements) -> Outline {
  // Each is one division of whole numbers, so a whole or half stitch or round comes out exactly.
  gauge = measured.gauge
  swatch = F64(100 * gauge.length.units)
  Outline {
    kind: :measured,
    points: measured.profile.map(level => Point {
      count: F64(level.around.units * gauge.stitches.units) / swatch,
      height: F64(level.height.units * gauge.rounds.units * flat_change) / swatch,
    }),
  }
}

// A stitch adds its width over tau to a round's radius, and that's one unit across. A sixth of a
// round's height is one unit up. This is how many times as long the second really is.
pub fn stretch(gauge: Gauge) -> F64 {
  tau * F64(gauge.stitches) / F64(gauge.rounds) / wall.round_height
}

// The size at an edge, such as "24.0 cm around, 3.3 cm high".
pub fn real_size(gauge: Gauge, edge: Edge) -> Text {
  around = length_of(F64(edge.count), gauge.stitches.units, gauge)
  high = length_of(edge.height, gauge.rounds.units * flat_change, gauge)
  "{around} {gauge.unit.symbol} around, {high} {gauge.unit.symbol} high"
}

// The length of an amount of which `rate` hundredths fill the gauge's, to the nearest tenth. Only a
// whole amount can end in a half, and dividing just once keeps that exact, to be rounded up.
fn length_of(amount: F64, rate: Int, gauge: Gauge) -> Text {
  tenths = (amount * F64(10 * gauge.length.units) / F64(rate)).round()
  (tenths / 10.0).to_fixed(1)
}
