// Follows "Make your first jar" in README.md.
import server/scenarios
import ../helpers/keyboard { backspace }
import ../helpers/machine { end_run, press_and_see, saved_text, start_run }
import ../main { on_machine }

const readme: Str = embed "../../README.md"

test "the README's steps give the messages and the pattern that it shows" with scenarios {
  on_machine(() => {
    refusal = "That uses 10 stitches, but the last round made 12"
    verdict = "It has 23 of 23 rounds on the outline, and no corners."
    app = start_run()
    press_and_see(app, "6 sc\r6 inc\r(sc, inc) x5\r", refusal)
    press_and_see(app, "{backspace}6\r(inc, 2 sc) x6 (24)\r" + "\t\r".repeat(19), verdict)
    expect end_run(app) == 0 and readme.contains("```\n{saved_text()}```")
    expect readme.contains(refusal) and readme.contains(verdict)
  })
}
