// Starting and ending: the command line, the terminal, and a file that can't be opened.
import server/scenarios { main_host, read_file, write_file }
import ./helpers/keyboard { interrupt, measure_tin, open_form, quit, take_back }
import ./helpers/machine {
  end_run, press_and_see, press_and_settle, saved_rounds, saved_text, screen_of, start_run,
}
import ./helpers/samples { ring }

// Runs the scene on a machine that has the program, and an empty folder. Only this file can name
// main, so the tests in features/ call this too.
pub fn on_machine(scene: fn()) { scenarios.run(main, autostart: false, scene: scene) }

test "a file that isn't a pattern is left alone" with scenarios {
  on_machine(() => {
    write_file("jar.txt", "shopping list")
    app = start_run()
    expect app.wait_for_exit(5s) == 1 and read_file("jar.txt") == "shopping list"
    expect screen_of(app).contains("jar.txt, line 1: That isn't the title of a jar pattern.")
  })
}

test "a file that can't be read isn't taken for an empty one" with scenarios {
  on_machine(() => {
    write_file("jar.txt", [u8(0xff), 0xfe])
    if each(true, false) { main_host().edit_disk(disk => disk.denied = ["jar.txt"]) }
    expect start_run().wait_for_exit(5s) == 1
  })
}

test "Ctrl-Z doesn't suspend the program in the form or the help" with scenarios {
  on_machine(() => {
    app = start_run()
    press_and_settle(app, each(open_form, "?", "{open_form}?"[..]))
    drawn = app.terminal_output()
    press_and_settle(app, take_back)
    expect app.terminal_output() == drawn and end_run(app) == 0
  })
}

test "a bad round is named first, then a bad waiting round, and then bad measurements"
    with scenarios {
  on_machine(() => {
    expect end_run(start_run(), "{measure_tin}6 sc\r6 inc\r{take_back}{quit}") == 0
    saved = saved_text()
    mistakes = [(9, "(6)", "(7)"), (12, "- 6 inc", "- 6 dc"), (7, "24 at 10", "24 at 0")]
    for mended, (line_number, _, _) in mistakes {
      var edited = copy saved
      for (_, right, wrong) in mistakes[mended..] { edited = edited.replace(right, wrong) }
      write_file("jar.txt", edited)
      refused = start_run()
      expect refused.wait_for_exit(5s) == 1 and saved_text() == edited
      expect screen_of(refused).contains("jar.txt, line {line_number}: ")
    }
  })
}

test "the terminal is put back after Ctrl-Q, Ctrl-C or SIGTERM" with scenarios {
  on_machine(() => {
    app = start_run()
    press_and_see(app, "6 sc\r", "Round 2")
    if each(true, false) { app.signal(:term) } else { app.type_text(each(quit, interrupt)) }
    expect app.wait_for_exit(5s) is not none and saved_rounds() == [ring]
    expect screen_of(app).trim() == "Your pattern is in jar.txt"
  })
}

test "--help shows the usage, two files are refused, and neither makes a file" with scenarios {
  on_machine(() => {
    helped = scenarios.run_command("--help")
    expect helped.exit_code == 0 and helped.stdout.starts_with("usage: jar [FILE]")
    refused = scenarios.run_command("a.txt b.txt")
    expect refused.exit_code == 2 and refused.stderr.contains("too many arguments")
    for name in ["jar.txt", "--help", "a.txt", "b.txt"] { expect read_file(name) is none }
  })
}

test "it says so if there's no terminal" with scenarios {
  on_machine(() => {
    ended = scenarios.run_command("")
    expect ended.exit_code == 1 and ended.stderr.contains("can't use the terminal")
  })
}
