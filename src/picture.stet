// Draws the jar's outline and the learner's wall, from the side and a little above.
import extra/tui { Frame, Style }
import ./dots { Dots, Position, across_cell, down_cell }
import ./outline { Outline }
import ./target { Target }
import ./wall { Edge, Point }

// How deep a level circle looks, as a share of its width.
const tilt = 0.14

const outline_style = Style { color: :cyan, dim: true }

// They're drawn in this order, since a cell has just one color, and the rounds of a flat base share
// their cells. Otherwise later rounds would hide one that's off the outline.
table Yarn    | style: Style {
  on_outline  | Style { color: :green }
  off_outline | Style { color: :yellow }
  draft       | Style { bold: true }
}

// The edges from `first_draft` on are of a round that hasn't been accepted yet.
pub fn draw(edit frame: Frame, target: Target, edges: [Edge], first_draft: Size) {
  if frame.columns < 2 or frame.rows < 1 { return }
  outline = target.outline()
  points = points_to_join(outline)
  var scene = Scene.new(frame.columns, frame.rows, target.stretch(), points, edges)
  scene.outline(points)

  yarns = List.filled_by(edges.size, index => {
    if index >= first_draft { Yarn.draft } else { yarn_for(outline, edges[index]) }
  })

  for yarn in Yarn.all {
    for index, edge in edges {
      if yarns[index] != yarn { continue }
      below = if index == 0 { wall.center } else { edges[index - 1] }
      scene.sides(below.point(), edge.point(), yarn.style)
      scene.ring(edge.point(), is_open: index == edges.size - 1, style: yarn.style)
    }
  }

  scene.dots.paint(edit frame)
}

// A fixed jar is drawn through each whole height. That could miss a thin ridge on a measured one.
fn points_to_join(outline: Outline) -> List<Point> {
  if outline.kind is :measured { return outline.points }

  rim = outline.rim().height.to_int() else panic("a fixed jar's height is small")
  List.filled_by(rim + 1, height => Point {
    count: outline.count_at(F64(height)),
    height: F64(height),
  })
}

fn yarn_for(outline: Outline, edge: Edge) -> Yarn {
  if outline.fit(edge) is :on_outline { :on_outline } else { :off_outline }
}

// `scale` is in dots for each of the wall's units, and heights are multiplied by `stretch` too.
// `origin` is the middle of the base.
type Scene { dots: Dots, scale: F64, stretch: F64, origin: Position }

// Fits the whole jar into the cells, and the wall too if that has outgrown it.
fn Scene.new(columns: Size, rows: Size, stretch: F64, outline: [Point], edges: [Edge]) -> Scene {
  (base, rim) = (outline[0], outline[outline.size - 1])
  var radius = 0.0
  for point in outline { radius = max(radius, point.count) }
  var lowest = min(-base.count * tilt, rim.height * stretch - rim.count * tilt)
  var highest = (rim.height + wall.half_round) * stretch + rim.count * tilt
  for edge in edges {
    radius = max(radius, F64(edge.count))
    lowest = min(lowest, edge.height * stretch - F64(edge.count) * tilt)
    highest = max(highest, edge.height * stretch + F64(edge.count) * tilt)
  }

  // The middle is a whole dot, so that the two sides round alike.
  middle = F64((columns * across_cell - 1) / 2)
  bottom = F64(rows * down_cell - 1)
  scale = min(middle / radius, bottom / (highest - lowest))
  floor = (bottom + (highest - lowest) * scale) / 2.0
  Scene {
    dots: Dots.new(columns, rows),
    scale,
    stretch,
    origin: Position { x: middle, y: floor + lowest * scale },
  }
}

fn Scene.position(self, right: F64, up: F64) -> Position {
  Position { x: @origin.x + right * @scale, y: @origin.y - up * @scale }
}

fn Scene.outline(edit self, points: [Point]) {
  for index in 1..points.size { @sides(points[index - 1], points[index], outline_style) }

  (base, rim) = (points[0], points[points.size - 1])
  @ring(base, is_open: false, style: outline_style)
  @ring(rim, is_open: true, style: outline_style)
}

// Joins the level circles through two points, on the left and on the right.
fn Scene.sides(edit self, low: Point, high: Point, style: Style) {
  for side in [-1.0, 1.0] {
    @dots.line(
      @position(side * low.count, low.height * @stretch),
      @position(side * high.count, high.height * @stretch),
      style,
    )
  }
}

// Draws the near half of a level circle, and the far half too if nothing above hides it.
fn Scene.ring(edit self, through: Point, is_open: Bool, style: Style) {
  (radius, height) = (through.count, through.height)
  half_width = (radius * @scale).floor().to_int() else panic("the scene fits in its cells")
  for dot in -half_width..=half_width {
    right = F64(dot) / @scale
    depth = max(radius * radius - right * right, 0.0).sqrt() * tilt
    @dots.plot(@position(right, height * @stretch - depth), style)
    if is_open {
      @dots.plot(@position(right, height * @stretch + depth), style)
    }
  }
}
