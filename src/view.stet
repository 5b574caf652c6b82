// What the screen shows, and what each key does.
import extra/term_ui as ui
import ./round { Stitch }

pub fn show() {
  ui.panel(
    "Crochet a Jar by Numbers",
    height: :fill,
    () => for stitch in Stitch.all {
      ui.label("{stitch.name} uses {stitch.uses} and makes {stitch.makes}")
    },
  )
  if ui.is_pressed(:char('q'), mods: :ctrl, help: "quit") { ui.quit() }
  ui.key_help()
}
