import ./measurements { Number }
import ./round
import ./helpers/samples { edge_at }

// Tenths of the length that this many stitches or rounds take, in whole numbers, with halves up.
fn plain_length(amount: Int, rate: Number, gauge: Gauge) -> Text {
  tenths = (20 * amount * gauge.length.units + rate.units) / (2 * rate.units)
  "{tenths / 10}.{tenths % 10} {gauge.unit.symbol}"
}

test "a real size has one decimal, with halves rounded up" {
  gauge = measurements.parse("20 sts, 40 rnds per 1 in", "1 at 0, 1 at 1").gauge

  // Each of these is a half, which `to_fixed` alone would round down.
  expect real_size(gauge, edge_at(3, 14.0)) == "0.2 in around, 0.4 in high"
  expect real_size(gauge, edge_at(29, 58.0)) == "1.5 in around, 1.5 in high"
}

test "a real size matches one in whole numbers" (gauge: Gauge, count: round.Count, rounds: u16) {
  (around, high) =
    (plain_length(count, gauge.stitches, gauge), plain_length(rounds, gauge.rounds, gauge))
  expect real_size(gauge, edge_at(count, F64(rounds))) == "{around} around, {high} high"
}
