// When the pattern is saved, and what happens if the disk fails or someone else changes the file.
import server/scenarios { HostProcess, becomes_true, read_file, remove_file, write_file }
import ../app { App }
import ../design { Design }
import ../helpers/keyboard { clear_line, interrupt, next_target, quit, take_back }
import ../helpers/machine {
  end_run, fail_after, mend_disk, press_and_see, press_and_settle, saved_rounds, saved_text,
  saved_title, screen_of, start_run, wait_for,
}
import ../helpers/samples { pattern_of, ring }
import ../helpers/session { press, some_keys }
import ../main { on_machine }
import ../pattern_file

// Everything comes back as it was, except that rounds on one line are spelled like the first.
fn expect_read_back_after(keys: Str) {
  var app = App {}
  _ = press(edit app, keys, (40, 16))

  var spellings = List<Text>()
  for index, round in app.pattern.rounds {
    shares_line = index > 1 and round.stitches == app.pattern.rounds[index - 1].stitches
    spellings.push(if shares_line { spellings[index - 1] } else { round.shorthand() })
  }

  expect pattern_file.read(pattern_file.write(app.design()))
    == Design { ..app.design(), pattern: pattern_of(spellings.map(text => text[..])) }
}

// Saves the ring, and then fails to save a second round.
fn start_with_failed_save(good_syncs: Int) -> HostProcess {
  app = start_run()
  press_and_see(app, "6 sc\r", "Round 2")
  expect becomes_true(1s, () => saved_rounds() == [ring])
  fail_after(good_syncs)
  press_and_see(app, "6 inc\r", "Not saved")
  app
}

test "nothing is saved until there's a change" with scenarios {
  on_machine(() => {
    app = start_run()
    press_and_see(app, "6 sc", "Press Enter")
    expect end_run(app) == 0 and read_file("jar.txt") is none
  })
}

test "each round is saved at once, and the next run carries on" with scenarios {
  on_machine(() => {
    first = start_run("pot.txt")
    press_and_see(first, "{next_target}6 sc\r5 inc\r", "Not accepted")
    expect becomes_true(50ms, () => saved_rounds("pot.txt") == [ring])
    first.signal(:kill)

    second = start_run("pot.txt")
    wait_for(second, "Jam jar")
    press_and_see(second, "\t\r", "Round 3")
    expect end_run(second) == 0 and screen_of(second).contains("Your pattern is in pot.txt")
    expect saved_rounds("pot.txt") == [ring, "Rnd 2: 6 inc (12)"]
  })
}

test "a change of target, or a round that's taken back, is saved at once" with scenarios {
  on_machine(() => {
    app = start_run()
    press_and_see(app, "6 sc\r6 inc\r", "Round 3")
    expect becomes_true(50ms, () => saved_rounds().size == 2)
    press_and_see(app, next_target, "Jam jar")
    expect becomes_true(50ms, () => saved_title() == "Crochet a Jar by Numbers: Jam jar")
    press_and_see(app, take_back, "Round 2")
    expect becomes_true(50ms, () => saved_rounds() == [ring])
  })
}

test "a round that's typed just before quitting is saved" with scenarios {
  on_machine(() => {
    (key, exit_code) = each((quit, 0), ("?{quit}", 0), (interrupt, 130))
    app = start_run()
    wait_for(app, "Round 1")
    expect end_run(app, "6 sc\r{key}") == exit_code and saved_rounds() == [ring]
  })
}

test "whatever is pressed, the pattern can be saved and read back" (choices: List<u8>) {
  keys = choices.first_items(25).map(choice => some_keys[choice % some_keys.size])
  expect_read_back_after(keys.join(""))
}

test "a wall that's spelled in two ways can be saved and read back" {
  expect_read_back_after("2 sc\rsc, sc\r2 sc\r")
}

test "a save that fails is reported, and the next one catches up" with scenarios {
  on_machine(() => {
    app = start_run()
    press_and_see(app, "6 sc\r", "Round 2")
    expect becomes_true(1s, () => saved_rounds() == [ring])

    fail_after(each(0, 1))
    press_and_see(app, "6 inc\r", "Not saved")
    mend_disk()
    press_and_see(app, "12 sc\r", "Round 4")
    expect becomes_true(
      1s,
      () => not screen_of(app).contains("Not saved") and saved_rounds().size == 3,
    )
    expect end_run(app) == 0
  })
}

test "a failed save is tried again, however the program is ended" with scenarios {
  on_machine(() => {
    app = start_with_failed_save(0)
    mend_disk()
    if each(true, false) {
      app.signal(each(:term, :hup))
    } else {
      app.type_text(each(quit, interrupt))
    }

    expect app.wait_for_exit(5s) is not none and saved_rounds() == [ring, "Rnd 2: 6 inc (12)"]
  })
}

test "quitting undoes a failed save that replaced the file, if its round was taken back"
    with scenarios {
  on_machine(() => {
    app = start_with_failed_save(1)
    expect saved_rounds().size == 2

    // The save of the shorter pattern either fails too, or hasn't begun.
    is_hurried = each(true, false)
    if not is_hurried {
      press_and_see(app, take_back, "Round 2")
      expect not becomes_true(1s, () => saved_rounds().size != 2)
    }

    mend_disk()
    expect end_run(app, if is_hurried { "{take_back}{quit}" } else { quit }) == 0
    expect saved_rounds() == [ring]
  })
}

test "a pattern that still can't be saved on quitting is printed" with scenarios {
  on_machine(() => {
    app = start_with_failed_save(0)
    expect end_run(app) == 1 and saved_rounds() == [ring]
    expect screen_of(app).contains("{ring}\nRnd 2: 6 inc (12)")
  })
}

test "a crash or a failing disk leaves a whole pattern" with scenarios {
  rounds: List<Text> = [ring, "Rnd 2: 6 inc (12)", "Rnd 3: 12 sc (12)"]
  on_machine(() => {
    expect end_run(start_run(), "6 sc\r{quit}") == 0
    exit_code = simulate(() => end_run(start_run(), "6 inc\r12 sc\r{quit}"))

    saved = saved_rounds()
    expect saved.size >= 1 and saved == rounds[..saved.size]
    if exit_code == 0 { expect saved == rounds }
  })
}

test "of two runs on one file, one saves and the other prints its pattern" with scenarios {
  on_machine(() => {
    runs = [start_run(), start_run()]
    for app in runs { wait_for(app, "Round 1") }
    runs[0].type_text("6 sc\r")
    runs[1].type_text("8 sc\r")
    expect becomes_true(5s, () => runs.any(app => screen_of(app).contains("Not saved")))

    lines = [ring, "Rnd 1: 8 sc in a magic ring (8)"]
    winner = lines.find_where(line => saved_rounds() == [line]) else panic("neither was saved")
    loser = runs[1 - winner]
    expect screen_of(loser).contains("Not saved: another program has changed jar.txt")
    expect end_run(runs[winner]) == 0 and end_run(loser) == 1
    expect screen_of(loser).contains(lines[1 - winner]) and saved_rounds() == [lines[winner]]
  })
}

test "a save isn't refused if another run has already saved the same pattern" with scenarios {
  on_machine(() => {
    runs = [start_run(), start_run()]
    for app in runs { wait_for(app, "Round 1") }
    for app in runs { press_and_settle(app, "6 sc\r") }
    for app in runs {
      expect not screen_of(app).contains("Not saved") and end_run(app) == 0
    }

    expect saved_rounds() == [ring]
  })
}

test "a refused save doesn't let a run overwrite the same text from another run" with scenarios {
  on_machine(() => {
    (first, second) = (start_run(), start_run())
    for app in [first, second] { wait_for(app, "Round 1") }
    press_and_settle(first, "8 sc\r")
    press_and_see(second, "6 sc\r", "Not saved")
    press_and_settle(second, "6 sc\r")

    press_and_settle(first, "{take_back}{clear_line}6 sc\r")
    expect saved_rounds() == [ring]
    press_and_settle(second, "6 inc\r")
    expect saved_rounds() == [ring] and screen_of(second).contains("Not saved")
  })
}

test "a file that appears or changes during a run is left alone" with scenarios {
  on_machine(() => {
    app = start_run()
    wait_for(app, "Round 1")
    if each(true, false) {
      press_and_see(app, next_target, "Jam jar")
      expect becomes_true(1s, () => saved_title() is not none)
    }

    write_file("jar.txt", "shopping list")
    press_and_see(app, "6 sc\r", "Not saved: another program has changed jar.txt")
    expect end_run(app) == 1 and read_file("jar.txt") == "shopping list"
  })
}

test "a file that's been deleted since the last save is put back on quitting" with scenarios {
  on_machine(() => {
    app = start_run()
    press_and_settle(app, "6 sc\r")
    remove_file("jar.txt")
    expect end_run(app) == 0 and saved_rounds() == [ring]
    expect screen_of(app).trim() == "Your pattern is in jar.txt"
  })
}

test "with no rounds, a deleted file only comes back if a save is still owed" with scenarios {
  on_machine(() => {
    app = start_run()
    wait_for(app, "Round 1")
    is_refused = each(true, false)
    if is_refused { write_file("jar.txt", "hello") }
    press_and_settle(app, next_target)
    remove_file("jar.txt")
    expect end_run(app) == 0 and (saved_title() is not none) == is_refused
  })
}

test "a pattern is printed on quitting if its file was changed, or can't be put back"
    with scenarios {
  on_machine(() => {
    app = start_run()
    press_and_settle(app, each("6 sc\r", "6 sc\r6 inc\r{take_back}"))
    expect saved_rounds() == [ring]
    saved = saved_text()

    left: Text? = each(none, some("hello"))
    if left is some(text) {
      write_file("jar.txt", text)
    } else {
      remove_file("jar.txt")
      fail_after(0)
    }

    expect end_run(app) == 1 and read_file("jar.txt") == left
    expect app.terminal_output().replace("\r", "").contains(saved)
    expect screen_of(app).contains(ring) and not screen_of(app).contains("Your pattern is in")
  })
}
