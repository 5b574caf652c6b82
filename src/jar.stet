// The fixed jars, which come with the program.
import ./outline { Outline }
import ./wall { Point }

pub table Jar | title: Str {
  honey_pot   | "Honey pot"
  jam_jar     | "Jam jar"
  ginger_jar  | "Ginger jar"
  bud_vase    | "Bud vase"
}

// The stitches around each jar, from its base to its rim, at heights that are `spacing` apart.
table profile(jar: Jar) -> List<u8> {
  :honey_pot  => [30, 39, 45, 49, 51, 51, 49, 45, 39, 33, 30, 31, 35]
  :jam_jar    => [36, 41, 42, 42, 42, 42, 42, 42, 42, 40, 34, 32, 32]
  :ginger_jar => [24, 26, 29, 33, 37, 41, 45, 48, 50, 50, 47, 40, 29, 23, 22]
  :bud_vase   => [24, 29, 34, 37, 37, 34, 28, 20, 14, 12, 12, 12, 13, 16, 21]
}

// In the units of wall.stet.
const spacing = 8

pub fn Jar.next(self) -> Jar { Jar.all[(Int(self) + 1) % Jar.all.size] }

pub fn Jar.outline(self) -> Outline {
  counts = profile(self)
  Outline {
    kind: :fixed,
    points: List.filled_by(counts.size, index => Point {
      count: F64(counts[index]),
      height: F64(index * spacing),
    }),
  }
}
