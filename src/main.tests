// Helpers that run the real main on a simulated machine. The tests that use them are in
// src/command/, which has a file for each subject.
import server/scenarios { CommandResult, run_command }

pub const road_trip: [u8] = embed "../examples/road-trip.txt"

pub const war_game = """
  collection badges
  story war ally=none reward=none
  device console
  device phone
  device handheld

  """

// Runs `scene` on a machine whose file "script" holds `text`.
pub fn with_script(text: Str, scene: fn()) {
  scenarios.run(main, autostart: false, files: [("script", text)], scene)
}

// The script has to print just this, with the packet counts of the default seed.
pub fn expect_output(text: Str, expected: Str, input: Str = "") {
  with_script(text, () => {
    expect run_command("script", input: input)
      == CommandResult { exit_code: 0, stdout: "{expected}\n" }
  })
}

// Leaves out the packet counts, which are all that the seed should change.
pub fn printed(result: CommandResult) -> Text {
  expect result.exit_code == 0 and result.stderr == ""
  result.stdout.lines().filter(line => not line.starts_with("Synced ")).join("\n")
}

pub fn prompt(story: Str, branches: Int = 2) -> Text {
  "Which branch of {story} do you keep? "
    + "Type 1 to {branches}, or just Enter to keep them all for now."
}
