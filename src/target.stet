// The jar that the learner is aiming for, and their own measurements if they've given any.
import ./jar { Jar }
import ./measurements { Measurements }
import ./my_jar
import ./outline { Outline }

// The measurements are kept whichever jar is the target.
pub type Target = fixed(Jar, Measurements?) | mine(Measurements)

pub const first = Target.fixed(:honey_pot, none)

pub const my_title = "My jar"

pub fn Target.title(self) -> Text {
  match self {
    :fixed(jar, _) => jar.title
    :mine(_) => my_title
  }
}

pub fn Target.measurements(self) -> Measurements? {
  match self {
    :fixed(_, kept) => kept
    :mine(measured) => measured
  }
}

// My jar comes after the last of the fixed ones, once it's been measured.
pub fn Target.next(take self) -> Target {
  claim result.measurements() == (old self).measurements()

  match take self {
    :fixed(:bud_vase, some(measured)) => :mine(measured)
    :fixed(jar, kept) => :fixed(jar.next(), kept)
    :mine(measured) => :fixed(:honey_pot, measured)
  }
}

pub fn Target.outline(self) -> Outline {
  match self {
    :fixed(jar, _) => jar.outline()
    :mine(measured) => my_jar.outline_of(measured)
  }
}

// How much taller than wall.stet's units the jar really is, beside its width.
pub fn Target.stretch(self) -> F64 {
  if self is :mine(measured) { my_jar.stretch(measured.gauge) } else { 1.0 }
}
