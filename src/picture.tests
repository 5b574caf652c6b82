import ./helpers/samples { AnyJar, measured_target, square_gauge }

fn drawn(edges: [Edge], target: Target = :fixed(:jam_jar, none)) -> List<Text> {
  var frame = Frame.new((36, 16))
  draw(edit frame, target, edges, edges.size)
  frame.text().lines().map(line => "{line}")
}

// A wall of this many rounds that goes straight up from a flat base.
fn tube(count: Size, rounds: Size) -> List<Edge> {
  List.filled_by(rounds, index => Edge { count, height: F64(index) * wall.round_height })
}

test "the wall climbs from the bottom of the outline" {
  empty = drawn([])
  (low, high) = (drawn(tube(30, 3)), drawn(tube(30, 9)))
  expect low[14] != empty[14] and low[..10] == empty[..10]
  expect high[8] != empty[8] and high[..5] == empty[..5]
}

test "a wall that outgrows the jar stays in the picture" {
  expect drawn(tube(9_999, 2)).any(line => line.trim().char_count() >= 35)
  expect drawn(tube(30, 100)).all(line => not line.is_blank())
}

// How many columns and rows have dots.
fn extent(lines: [Text]) -> (Int, Int) {
  widths = lines.map(line => line.trim().char_count()).filter(width => width > 0)
  (widths.max() else 0, widths.size)
}

test "My jar is drawn in its real proportions, whatever the gauge" {
  // It's 10 across and 20 high, and a cell is twice as tall as it's wide. Its rings add a row.
  gauge =
    each("20 sts, 20 rnds per 10 cm", "10 sts, 40 rnds per 10 cm", "40 sts, 20 rnds per 10 cm")
  (columns, rows) = extent(drawn([], measured_target(gauge, "31.42 at 0, 31.42 at 20")))
  expect rows == 16 and 15 <= columns <= 16
}

test "a ridge is drawn to its full width, however thin it is" {
  target = measured_target(square_gauge, "9 at 0, 9 at 2.01, 90 at 2.02, 9 at 2.03, 9 at 5")
  expect extent(drawn([], target)).0 == 36
}

test "the rim of a shallow dish stays in the picture" {
  var frame = Frame.new((80, 3))
  draw(edit frame, measured_target(square_gauge, "3 at 0, 150 at 0.5"), [], 0)
  lines = frame.text().lines().map(line => "{line}")

  // The ring spans the frame's 11 dots, which is 0.14 of its width, and a cell is two dots wide.
  expect extent(lines).0 == 39
}

test "any jar can be drawn, with a wall of any size" (jar: AnyJar) {
  target = Target.mine(jar.measurements() else return)
  expect drawn(each([], tube(6, 1), tube(9_999, 3)), target).any(line => not line.is_blank())
}
