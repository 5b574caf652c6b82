import ./helpers/samples { measured_target, tin, tin_profile }
import ./wall { Edge }

fn titles_from(start: Target) -> List<Text> {
  var target = start, titles = List<Text>()
  for _ in 0..5 {
    target = target.next()
    titles.push(target.title())
  }

  titles
}

test "My jar follows the bud vase, but only once it's measured" {
  expect titles_from(first) == ["Jam jar", "Ginger jar", "Bud vase", "Honey pot", "Jam jar"]
  expect titles_from(:mine(tin())) == ["Honey pot", "Jam jar", "Ginger jar", "Bud vase", "My jar"]
}

test "My jar is finished within half a round of its rim" {
  (rounds, is_reached) = each(("24", true), ("24.5", true), ("24.51", false))
  target = measured_target("20 sts, {rounds} rnds per 10 cm", tin_profile)
  expect target.outline().is_finished_by([Edge { count: 48, height: 24.0 * wall.round_height }])
    == is_reached
}

test "keeping measurements changes nothing about a fixed jar" (jar: Jar) {
  (bare, kept) = (Target.fixed(jar, none), Target.fixed(jar, tin()))
  expect kept.outline() == bare.outline() and kept.stretch() == 1.0
}
