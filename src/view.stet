// What the screen shows, and what each key does.
import extra/term_ui as ui
import extra/tui { Run, Style }
import ./app { App, Form }
import ./chart
import ./coach { Remark, Tone }
import ./measurements { Field }
import ./picture
import ./stacking
import ./wall

table style_of(tone: Tone) -> Style {
  :quiet   => Style { dim: true }
  :good    => Style { color: :green }
  :warning => Style { color: :yellow }
  :bad     => Style { color: :red, bold: true }
}

// This runs again after every key, so it only changes the state inside a handler.
pub fn show(edit app: App, file_name: Str) {
  ui.row(height: :fill, () => {
    ui.panel(app.target.title(), width: :percent(45), () => jar_picture(app))
    ui.column(width: :fill, () => {
      ui.panel("Pattern: {file_name}", height: :fill, padding: (1, 0), () => round_list(app))
      ui.panel("Unrolled: v inc, V stacked, ^ dec", height: :percent(35), padding: (1, 0), () => {
        ui.canvas((edit frame) => chart.draw(edit frame, app.rounds_with_draft()))
      })
    })
  })

  ui.panel(draft_title(app), padding: (1, 0), () => {
    draft_input(edit app)
    remark(coach.status(app))
    remark(coach.on_shape(app))
    if coach.on_stacking(app) is some(warning) { remark(warning) } else { ui.label("") }
  })

  if app.save_problem is some(problem) { ui.text("Not saved: {problem}", style: style_of(:bad)) }
  shortcuts(edit app)
  ui.row(gap: 2, () => {
    key_hint("?", "help")
    ui.column(width: :fill, () => ui.key_help())
  })

  if app.form is not none { form_dialog(edit app) }
  if app.shows_help { help_dialog(edit app) }
}

fn key_hint(key: Str, meaning: Str) {
  ui.styled_text([
    Run { text: key, style: Style { bold: true } },
    Run { text: " {meaning}", style: style_of(:quiet) },
  ])
}

fn shortcuts(edit app: App) {
  if ui.is_pressed(:tab, help: "suggest") { app.suggest() }
  if ui.is_pressed(:char('z'), mods: :ctrl, help: "take back") { app.unravel() }
  if app.waiting.size > 0 and ui.is_pressed(:char('x'), mods: :ctrl, help: "drop") {
    app.drop_waiting()
  }

  if ui.is_pressed(:char('t'), mods: :ctrl, help: "target") { app.change_target() }
  if ui.is_pressed(:char('o'), mods: :ctrl) { app.open_form() }
  if ui.is_pressed(:char('q'), mods: :ctrl, help: "quit") { ui.quit() }

  // Keep this to one call. A second makes every key about a sixth slower.
  ui.intercept_keys(event => {
    if calls_off_drop(event) { app.call_off_drop() }
    handle_help_key(edit app, event)
  })
}

// Ctrl-X only drops the waiting rounds if it's pressed twice in a row. Any other key or paste calls
// off its question, even one that the input takes, so that can't be left to a shortcut.
fn calls_off_drop(event: tui.Event) -> Bool { event is not :key(:char('x'), :ctrl) }

// Returns whether it took the key. The input would take a question mark, which is never part of a
// round.
fn handle_help_key(edit app: App, event: tui.Event) -> Bool {
  is_help_key = event is :key(:char('?'), _)
  if is_help_key { app.shows_help = not app.shows_help }
  is_help_key
}

const help: Str = embed "help.txt"

// A dialog that fills the screen, so that no scraps of the panels show beside it.
fn page(name: Str, title: Str, children: fn()) {
  ui.dialog(name, title, width: :fill, height: :fill, gap: 1, () => {
    children()
    if ui.is_pressed(:char('q'), mods: :ctrl) { ui.quit() }

    // Otherwise it would suspend the program.
    _ = ui.is_pressed(:char('z'), mods: :ctrl)
  })
}

fn help_dialog(edit app: App) {
  page("help", "How it works (Esc closes)", () => {
    ui.text(help.trim_end())
    if ui.is_pressed(:escape) or ui.is_pressed(:enter) { app.shows_help = false }
  })
}

const form_rules: Str = embed "form.txt"

fn form_dialog(edit app: App) {
  page("form", "Measure your jar", () => {
    if edit app.form is some(form) and form_fields(edit form) { app.submit_form() }
    ui.spacer()
    ui.text(form_rules.trim_end(), style: style_of(:quiet))
    if ui.is_pressed(:escape) { app.form = none }
  })
}

// Returns true if Enter was pressed.
fn form_fields(edit form: Form) -> Bool {
  var gauge = copy form.gauge, profile = copy form.profile
  entered = [field_input(:gauge, edit gauge), field_input(:profile, edit profile)]
  if gauge != form.gauge or profile != form.profile { form = Form { gauge, profile } }
  if form.mistake is some(mistake) {
    remark(Remark { tone: :bad, text: "Not accepted. {mistake.message()}" })
  }

  entered.has(true)
}

// Twelve of the longest measurements fit in this many rows, on a screen of 80 columns.
const field_rows = 6

fn field_input(field: Field, edit typed: Text) -> Bool {
  var is_submitted = false
  ui.row(gap: 1, () => {
    ui.label("{field.label}:", style: Style { bold: true })
    ui.column(width: :fill, () => {
      is_submitted =
        ui.text_input(field.name, edit typed, placeholder: field.example, max_rows: field_rows)

      // The example moves down once there's something in its place.
      ui.label(if typed.is_empty() { "" } else { "like {field.example}" }, style: style_of(:quiet))
    })
  })

  is_submitted
}

fn jar_picture(app: App) {
  edges = wall.edges(app.rounds_with_draft())
  ui.canvas((edit frame) => picture.draw(edit frame, app.target, edges, app.pattern.rounds.size))

  if coach.on_size(app) is some(size) {
    ui.text(size, align: :center)
  } else {
    // The list of keys has no room for this one at 80 columns.
    key_hint(" ctrl+o", "measure your own jar")
  }
}

fn round_list(app: App) {
  rounds = app.pattern.rounds
  if ui.has_changed("round count", "{rounds.size}") { ui.scroll_to("rounds", rounds.size) }
  ui.scroll_list("rounds", rounds.size, follows_end: true, takes_focus: false, index => {
    round = rounds[index]
    ui.row(gap: 1, () => {
      ui.label("{index + 1}".pad_start(2), style: style_of(:quiet))
      ui.text(round.shorthand(), width: :fill)
      match stacking.flag(rounds[..=index]) {
        some(:stacked(_)) => ui.label("stacked", style: chart.stacked_style)
        some(:corners(_)) => ui.label("corners", style: chart.corner_style)
        none => {}
      }

      ui.label("({round.makes})", style: Style { bold: true })
    })
  })
}

fn draft_title(app: App) -> Text {
  title = "Round {app.pattern.rounds.size + 1}"
  if app.waiting.is_empty() { title } else { "{title} ({app.waiting.size} waiting)" }
}

fn draft_input(edit app: App) {
  var typed = copy app.draft
  history = app.pattern.rounds.map(round => round.shorthand())
  is_submitted = ui.text_input(
    "draft",
    edit typed,
    placeholder: "shorthand, like (2 sc, inc) x6",
    history: history,
  )
  if typed != app.draft { app.set_draft(typed) }
  if is_submitted { app.submit() }
}

fn remark(said: Remark) { ui.text(said.text, style: style_of(said.tone)) }
