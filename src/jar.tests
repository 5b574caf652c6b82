import ./target { Target }

// The edges of a wall that goes on from `start`, with the count that's aimed for in each round.
fn aimed_wall(jar: Jar, start: Edge) -> List<Edge> {
  var edges = List<Edge>(), edge = start
  while not Target.fixed(jar, none).is_finished_by([edge]) {
    expect edges.size < 100
    edge = edge.next(jar.aim(edge))
    edges.push(edge)
  }

  edges
}

test "aiming makes a flat base, and then keeps to the outline up to the rim" {
  jar = each(Jar.all)
  edges = aimed_wall(jar, wall.center)
  expect edges[..3].map(edge => edge.count) == [6, 12, 18]
  expect edges.all(edge => jar.fit(edge) is :on_outline)
  expect (edges[edges.size - 1].height - jar.height()).abs() <= 3.0
}

type Stray = Int where 1 <= it <= 300

test "a wall that has strayed is led to the rim" (jar: Jar, count: Stray, tenths: u16) {
  start = Edge { count, height: F64(tenths % 900) / 10.0 }
  edges = aimed_wall(jar, start)
  expect edges.size > 0
  if start.height < 50.0 { expect jar.fit(edges[edges.size - 1]) is :on_outline }
}

test "aiming never ruffles or puckers" (jar: Jar, count: Stray, tenths: u16) {
  expect (jar.aim(Edge { count, height: F64(tenths % 900) / 10.0 }) - count).abs() <= 6
}

test "a round is wide or narrow once it's three stitches out" {
  fit_of = [39, 40, 44, 45].map(count => Jar.jam_jar.fit(Edge { count, height: 40.0 }))
  expect fit_of == [:narrow(3), :on_outline, :on_outline, :wide(3)]
}

test "a flat base fits until it's wider than the jar's" {
  expect Jar.honey_pot.fit(Edge { count: 6, height: 0.0 }) == :on_outline
  expect Jar.honey_pot.fit(Edge { count: 36, height: 0.0 }) == :wide(6)
}
