// What the screen shows, and what each key does.
import extra/term_ui as ui
import extra/tui { Style }
import ./app { App }
import ./coach { Remark, Tone }

table style_of(tone: Tone) -> Style {
  :quiet   => Style { dim: true }
  :good    => Style { color: :green }
  :warning => Style { color: :yellow }
  :bad     => Style { color: :red, bold: true }
}

// This runs again after every key, so it only changes the state inside a handler.
pub fn show(edit app: App) {
  ui.panel("Pattern", height: :fill, padding: (1, 0), () => round_list(app))
  ui.panel("Round {app.pattern.rounds.size + 1}", padding: (1, 0), () => {
    draft_input(edit app)
    remark(coach.on_arithmetic(app))
  })

  if ui.is_pressed(:char('q'), mods: :ctrl, help: "quit") { ui.quit() }
  ui.key_help()
}

fn round_list(app: App) {
  rounds = app.pattern.rounds
  ui.scroll_list("rounds", rounds.size, follows_end: true, takes_focus: false, index => {
    round = rounds[index]
    ui.row(gap: 1, () => {
      ui.label("{index + 1}".pad_start(2), style: style_of(:quiet))
      ui.text(round.shorthand(), width: :fill)
      ui.label("({round.makes})", style: Style { bold: true })
    })
  })
}

fn draft_input(edit app: App) {
  var typed = copy app.draft
  is_submitted = ui.text_input("draft", edit typed, placeholder: "shorthand, like (2 sc, inc) x6")
  if typed != app.draft { app.set_draft(typed) }
  if is_submitted { app.submit() }
}

fn remark(said: Remark) { ui.text(said.text, style: style_of(said.tone)) }
