// Draws the jar's outline and the learner's wall, from the side and a little above.
import extra/tui { Frame, Style }
import ./dots { Dots, Point, across_cell, down_cell }
import ./jar { Jar }
import ./wall { Edge }

// How deep a level circle looks, as a share of its width.
const tilt = 0.14

const outline_style = Style { color: :cyan, dim: true }
const draft_style = Style { bold: true }

// The edges from `first_draft` on are of a round that hasn't been accepted yet.
pub fn draw(edit frame: Frame, jar: Jar, edges: [Edge], first_draft: Size) {
  if frame.columns < 2 or frame.rows < 1 { return }
  var scene = Scene.new(frame.columns, frame.rows, jar, edges)
  scene.outline(jar)

  var below = wall.center
  for index, edge in edges {
    style = if index >= first_draft { draft_style } else { yarn_style(jar, edge) }
    scene.sides(F64(below.count), below.height, F64(edge.count), edge.height, style)
    scene.ring(F64(edge.count), edge.height, is_open: index == edges.size - 1, style: style)
    below = edge
  }

  scene.dots.paint(edit frame)
}

fn yarn_style(jar: Jar, edge: Edge) -> Style {
  Style { color: if jar.fit(edge) is :on_outline { :green } else { :yellow } }
}

// `scale` is in dots for each of the wall's units, and `origin` is the middle of the base.
type Scene { dots: Dots, scale: F64, origin: Point }

// Fits the whole jar into the cells, and the wall too if that has outgrown it.
fn Scene.new(columns: Size, rows: Size, jar: Jar, edges: [Edge]) -> Scene {
  var radius = jar.widest()
  var lowest = -jar.count_at(0.0) * tilt
  var highest = jar.height() + wall.round_height / 2.0 + jar.count_at(jar.height()) * tilt
  for edge in edges {
    radius = max(radius, F64(edge.count))
    lowest = min(lowest, edge.height - F64(edge.count) * tilt)
    highest = max(highest, edge.height + F64(edge.count) * tilt)
  }

  // The middle is a whole dot, so that the two sides round alike.
  middle = F64((columns * across_cell - 1) / 2)
  bottom = F64(rows * down_cell - 1)
  scale = min(middle / radius, bottom / (highest - lowest))
  floor = (bottom + (highest - lowest) * scale) / 2.0
  Scene {
    dots: Dots.new(columns, rows),
    scale,
    origin: Point { x: middle, y: floor + lowest * scale },
  }
}

fn Scene.point(self, right: F64, up: F64) -> Point {
  Point { x: @origin.x + right * @scale, y: @origin.y - up * @scale }
}

fn Scene.outline(edit self, jar: Jar) {
  var height = 0.0
  while height < jar.height() {
    above = height + 1.0
    @sides(jar.count_at(height), height, jar.count_at(above), above, outline_style)
    height = above
  }

  @ring(jar.count_at(0.0), 0.0, is_open: false, style: outline_style)
  @ring(jar.count_at(height), height, is_open: true, style: outline_style)
}

// Joins two circles, on the left and on the right.
fn Scene.sides(edit self, low_radius: F64, low: F64, high_radius: F64, high: F64, style: Style) {
  for side in [-1.0, 1.0] {
    @dots.line(@point(side * low_radius, low), @point(side * high_radius, high), style)
  }
}

// Draws the near half of a level circle, and the far half too if nothing above hides it.
fn Scene.ring(edit self, radius: F64, height: F64, is_open: Bool, style: Style) {
  half_width = (radius * @scale).floor().to_int() else panic("the scene fits in its cells")
  for dot in -half_width..=half_width {
    right = F64(dot) / @scale
    depth = max(radius * radius - right * right, 0.0).sqrt() * tilt
    @dots.plot(@point(right, height - depth), style)
    if is_open { @dots.plot(@point(right, height + depth), style) }
  }
}
