import ./helpers/samples { tin }

fn titles_from(start: Target) -> List<Text> {
  var target = start, titles = List<Text>()
  for _ in 0..5 {
    target = target.next()
    titles.push(target.title())
  }

  titles
}

test "My jar follows the bud vase, but only once it's measured" {
  expect titles_from(first) == ["Jam jar", "Ginger jar", "Bud vase", "Honey pot", "Jam jar"]
  expect titles_from(:mine(tin())) == ["Honey pot", "Jam jar", "Ginger jar", "Bud vase", "My jar"]
}

test "keeping measurements changes nothing about a fixed jar" (jar: Jar) {
  (bare, kept) = (Target.fixed(jar, none), Target.fixed(jar, tin()))
  expect kept.outline() == bare.outline() and kept.stretch() == 1.0
}
