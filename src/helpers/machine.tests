// Drives the real main on a simulated machine, for tests of the file and of restarting. Call these
// inside `on_machine`, which is in main.tests.
import tasks
import extra/tui
import server/scenarios { HostProcess, becomes_true, main_host, read_file, start_command }
import ./keyboard { quit }

pub fn start_run(arguments: Str = "") -> HostProcess {
  start_command(arguments, has_terminal: true)
}

pub fn screen_of(app: HostProcess) -> Text {
  var pane = tui.Pane.new(80, 24, 0)
  _ = pane.push(app.terminal_output().bytes)
  pane.frame(0).text()
}

pub fn wait_for(app: HostProcess, expected: Str) {
  expect becomes_true(5s, () => screen_of(app).contains(expected))
}

// Types the keys, and waits for the screen to show the text.
pub fn press_and_see(app: HostProcess, keys: Str, expected: Str) {
  app.type_text(keys)
  wait_for(app, expected)
}

// Types the keys, and leaves time for the save that may follow.
pub fn press_and_settle(app: HostProcess, keys: Str) {
  app.type_text(keys)
  _ = tasks.sleep(100ms)
}

// Types keys that end the program, and returns its exit code.
pub fn end_run(app: HostProcess, keys: Str = quit) -> Int? {
  app.type_text(keys)
  app.wait_for_exit(5s)
}

pub fn saved_text() -> Text { read_file("jar.txt") else panic("there's no file") }

pub fn saved_rounds(name: Str = "jar.txt") -> List<Text> {
  text = read_file(name) else return []
  text.lines().filter(line => line.starts_with("Rnd")).map(line => "{line}")
}

pub fn saved_title() -> Text? { "{try (try read_file("jar.txt")).lines().first()}" }

// The disk fails once this many more syncs have worked. A save's second sync comes after the file
// has been replaced.
pub fn fail_after(good_syncs: Int) {
  main_host().edit_disk(disk => disk.syncs_before_failure = good_syncs)
}

pub fn mend_disk() {
  main_host().edit_disk(disk => disk.syncs_before_failure = none)
}
