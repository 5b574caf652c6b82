fn drawn(edges: [Edge]) -> List<Text> {
  var frame = Frame.new((36, 16))
  draw(edit frame, :jam_jar, edges, edges.size)
  frame.text().lines().map(line => "{line}")
}

// A wall of this many rounds that goes straight up from a flat base.
fn tube(count: Size, rounds: Size) -> List<Edge> {
  List.filled_by(rounds, index => Edge { count, height: F64(index) * wall.round_height })
}

test "the wall climbs from the bottom of the outline" {
  empty = drawn([])
  (low, high) = (drawn(tube(30, 3)), drawn(tube(30, 9)))
  expect low[14] != empty[14] and low[..10] == empty[..10]
  expect high[8] != empty[8] and high[..5] == empty[..5]
}

test "a wall that outgrows the jar stays in the picture" {
  expect drawn(tube(9_999, 2)).any(line => line.trim().char_count() >= 35)
  expect drawn(tube(30, 100)).all(line => not line.is_blank())
}
