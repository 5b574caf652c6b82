// Straight rounds, which share a `Rnds` line in the file.
import server/scenarios { write_file }
import ../helpers/keyboard { measure_tin, quit }
import ../helpers/machine {
  end_run, fail_after, press_and_settle, saved_rounds, saved_text, screen_of, start_run, wait_for,
}
import ../helpers/samples { finished_tin, ring, tin_base }
import ../main { on_machine }

test "the tin's wall is saved on one line, and the next run lists each round" with scenarios {
  on_machine(() => {
    expect end_run(start_run(), measure_tin + "\t\r".repeat(32) + quit) == 0
    expect saved_text() == finished_tin

    app = start_run()
    wait_for(app, "Round 33")
    for shown in ["│ 31 48 sc ", "│ 32 48 sc ", "24.0 cm around, 10.0 cm high"] {
      expect screen_of(app).contains(shown)
    }
  })
}

test "only two or more straight rounds share a line" with scenarios {
  on_machine(() => {
    app = start_run()
    press_and_settle(app, "6 sc\r6 sc\r")
    expect saved_text().ends_with("{ring}\nRnd 2: 6 sc (6)\n")
    press_and_settle(app, "sc x6\r6 inc\r12 sc\r(4 sc) x3\r")
    expect saved_rounds()
      == [ring, "Rnds 2-3: 6 sc (6)", "Rnd 4: 6 inc (12)", "Rnds 5-6: 12 sc (12)"]
  })
}

test "a wall can be made lower or taller by hand" with scenarios {
  on_machine(() => {
    (numbers, next, height) = each(("9-20", 21, "5.0"), ("9-208", 209, "83.3"))
    write_file("jar.txt", finished_tin.replace("9-32", numbers))
    app = start_run()
    wait_for(app, "Round {next}")
    expect screen_of(app).contains("24.0 cm around, {height} cm high")
  })
}

test "a bad Rnds line is named at the start, and its file is left alone" with scenarios {
  on_machine(() => {
    edited = if each(true, false) {
      numbers =
        each("10-32", "8-32", "9-9", "9-8", "9-", "9-209", "9-3200", "9-99999999999999999999")
      finished_tin.replace("9-32", numbers)
    } else {
      finished_tin.replace("48 sc (48)", "48 sc (49)")
    }

    write_file("jar.txt", edited)
    refused = start_run()
    expect refused.wait_for_exit(5s) == 1 and saved_text() == edited
    expect screen_of(refused).contains("jar.txt, line 17: ")
  })
}

test "a file with a line for each round stays as it is until there's a change" with scenarios {
  on_machine(() => {
    wall = List.filled_by(24, index => "Rnd {index + 9}: 48 sc (48)\n").join("")
    spelled_out = "{tin_base}{wall}\nFasten off.\n"
    write_file("jar.txt", spelled_out)
    expect end_run(start_run()) == 0 and saved_text() == spelled_out
    expect end_run(start_run(), "48 sc\r{quit}") == 0
    expect saved_text() == finished_tin.replace("9-32", "9-33")
  })
}

test "a wall that can't be saved is printed on one line" with scenarios {
  on_machine(() => {
    write_file("jar.txt", finished_tin)
    fail_after(0)
    app = start_run()
    expect end_run(app, "48 sc\r{quit}") == 1 and saved_text() == finished_tin
    expect app.terminal_output().replace("\r", "").contains(finished_tin.replace("9-32", "9-33"))
  })
}
