// The jar that the learner is aiming for, and their own measurements if they've given any.
import ./jar { Fit, Jar }
import ./measurements { Measurements }
import ./my_jar { Outline }
import ./wall { Edge, Point }

// The measurements are kept whichever jar is the target.
pub type Target = fixed(Jar, Measurements?) | mine(Measurements)

pub const first = Target.fixed(:honey_pot, none)

pub const my_title = "My jar"

pub fn Target.title(self) -> Text {
  match self {
    :fixed(jar, _) => jar.title
    :mine(_) => my_title
  }
}

pub fn Target.measurements(self) -> Measurements? {
  match self {
    :fixed(_, kept) => kept
    :mine(measured) => measured
  }
}

// My jar comes after the last of the fixed ones, once it's been measured.
pub fn Target.next(take self) -> Target {
  claim result.measurements() == (old self).measurements()

  match take self {
    :fixed(:bud_vase, some(measured)) => :mine(measured)
    :fixed(jar, kept) => :fixed(jar.next(), kept)
    :mine(measured) => :fixed(:honey_pot, measured)
  }
}

// The outline runs straight from each of these to the next, from the base to the rim.
pub fn Target.points(self) -> List<Point> {
  match self {
    :fixed(jar, _) => jar.points()
    :mine(measured) => Outline.new(measured).points
  }
}

// How much taller than wall.stet's units the jar really is, beside its width.
pub fn Target.stretch(self) -> F64 {
  if self is :mine(measured) { my_jar.stretch(measured.gauge) } else { 1.0 }
}

// Whether any of a wall's edges makes the rim. Later rounds leave the jar finished.
pub fn Target.is_finished_by(self, edges: [Edge]) -> Bool {
  match self {
    :fixed(jar, _) => {
      rim = jar.height()
      edges.any(edge => edge.reaches(rim))
    }
    :mine(measured) => {
      outline = Outline.new(measured)
      edges.any(edge => outline.is_finished_by(edge))
    }
  }
}

pub fn Target.fit(self, edge: Edge) -> Fit {
  claim if result is :on_outline { edge.change.abs() <= 6 }

  match self {
    :fixed(jar, _) => jar.fit(edge)
    :mine(measured) => Outline.new(measured).fit(edge)
  }
}

// The count that the outline needs in the round after this edge.
pub fn Target.aim(self, edge: Edge) -> Size {
  claim (result - edge.count).abs() <= 6

  match self {
    :fixed(jar, _) => jar.aim(edge)
    :mine(measured) => Outline.new(measured).aim(edge)
  }
}
