// jar [FILE]
//
// Runs the exercise on the terminal, and saves the pattern in FILE whenever it changes.
import cli
import io
import screen_io { ScreenIo }
import system
import terminal
import extra/term_ui as ui
import ./app { App }
import ./design { Design }
import ./pattern_file
import ./storage { Failure, Storage, is_missing }
import ./view

claim never uses files except [Storage.open, Storage.save, Storage.confirm, is_missing]

// Write a crochet pattern for a jar, round by round.
data Options {
  file: cli.File?,  // the pattern to start or carry on with, or else jar.txt
}

Options is cli.Cli { file as "FILE" }

// How long the program has to finish after a signal such as SIGTERM.
const time_to_stop = 5s

const save_delay = 10ms

// `offered` is the latest design that was saved, or that failed to be.
type State { app: App, storage: Storage, offered: Design }

// Tries once for each change. It waits for a timer, so that it's an event of its own: a panic
// undoes a whole event, and one during a save mustn't take the learner's round with it.
fn save_changes(path: Path, edit state: State) {
  design = state.app.design()
  if design == state.offered or not ui.every("save", save_delay) { return }
  state.offered = design
  state.app.save_problem = none
  state.storage.save(path, design) catch failure { state.app.save_problem = failure.message }
}

fn save_before_leaving(path: Path, edit storage: Storage, design: Design) {
  claim succeeds == (storage.saved == design)

  if storage.saved != design or (design.has_work() and is_missing(path)) {
    storage.save(path, design)
  }
}

// Takes over the terminal, runs the view until it ends, and then puts the terminal back.
fn run_on_screen(path: Path, edit state: State) -> ui.Ending {
  (ending, received) = terminal.full_screen(time_to_stop, screen => with ScreenIo = screen.io() {
    ui.run(edit state, (edit working, edit provider) => with ui.View = edit provider {
      view.show(edit working.app, path.display())
      save_changes(path, edit working)
    })
  })

  // If a signal stopped the program, it exits by that signal once main has returned.
  if received is some(signal) { Signals.exit_with_signal(signal) }
  ending
}

fn complain(message: Str) -> u8 { io.report(1, "jar: {system.unquoted_line(message)}") }

// The run is about to end, and may have the only copy of the design.
fn print_instead(design: Design, problem: Str, failure: Failure) -> u8 {
  Console.print(pattern_file.write(design))
  complain("{problem}, so it's printed above: {failure.message}")
}

fn main() -> u8 {
  claim after run_on_screen(_, _) returned _ { result == 1 or save_before_leaving returned _ }

  options = cli.read<Options>("jar") catch e { return cli.report(e) }
  path: Path = if options.file is some(file) { file.path() } else { "jar.txt" }
  opened = Storage.open(path) catch failure { return complain(failure.message) }

  found = opened.saved else panic("nothing has failed to be saved yet")
  var state = State { app: App.resume(found), offered: found, storage: opened }
  ending = run_on_screen(path, edit state) catch e {
    return io.report(1, "jar: can't use the terminal: {e}")
  }

  design = state.app.design()
  save_before_leaving(path, edit state.storage, design) catch failure {
    return print_instead(design, "can't save the pattern", failure)
  }

  if design.has_work() {
    state.storage.confirm(path) catch failure {
      return print_instead(design, "the file may have lost the pattern", failure)
    }

    Console.print("Your pattern is in {path.display()}")
  }

  match ending {
    :quit => 0
    :interrupted => 130  // as a shell reports Ctrl-C
  }
}
