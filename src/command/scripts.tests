// How a script's lines are numbered, and how its mistakes and refused lines are reported.
import server/scenarios { CommandResult, run_command }
import ../main { expect_output, printed, road_trip, war_game, with_script }
import ../script
import ../simulation { Simulation }

test "a script that can't be used prints nothing but the reason" with scenarios {
  with_script("device phone\nphone: show\ntv: save", () => {
    expect run_command("script")
      == CommandResult { exit_code: 2, stderr: "savemerge: line 3: no device is called 'tv'\n" }
    expect run_command("x")
      == CommandResult { exit_code: 2, stderr: "savemerge: \"x\": no such file or folder\n" }
  })
}

test "a game needs a device, but no fields" with scenarios {
  with_script("", () => {
    expect run_command("script")
      == CommandResult { exit_code: 2, stderr: "savemerge: no device is declared\n" }
    scenarios.write_file("script", "device phone")
    expect printed(run_command("script --random 50")).ends_with("\nMerged save:")
    expect run_command("script --random -1").exit_code == 2
  })
}

test "a device that's declared after an event is a mistake, and nothing runs" with scenarios {
  text = """
    total minutes
    device console
    console: add minutes 5
    console: show
    device phone
    """
  reason = "savemerge: line 5: devices have to be declared before anything happens\n"
  with_script(text, () => {
    expect run_command("script") == CommandResult { exit_code: 2, stderr: reason }
  })
}

test "a paying field with a leading zero is a mistake, and nothing runs" with scenarios {
  text = """
    wallet coins 0
    story war ally=none wage=0
    pays war wage coins
    device console
    console: show
    console: advance war ally=007 wage=7
    console: advance war wage=007
    """
  with_script(text, () => {
    result = run_command("script")
    expect result.exit_code == 2 and result.stdout == ""
    expect result.stderr.starts_with("savemerge: line 7: 'wage' pays a wallet")
  })
}

test "an import from an unknown device, or from itself, is a mistake" with scenarios {
  source = each("tablet", "phone")
  text = "total minutes\ndevice console\ndevice phone\nphone: show\nphone: import {source}\n"
  with_script(text, () => {
    result = run_command("script")
    expect result.exit_code == 2 and result.stdout == ""
    expect result.stderr.starts_with("savemerge: line 5: ")
  })
}

test "a damaged script is refused or runs to its end" (position: u16, new_byte: u8?) {
  var damaged = copy road_trip
  at = Int(position) % damaged.size
  if new_byte is some(byte) { damaged[at] = byte } else { damaged.truncate(at) }
  parsed = script.parse(damaged.utf8_lossy()) catch _ { return }
  var simulation = Simulation(parsed, 1)
  for line in parsed.lines {
    _ = simulation.perform(line.event) catch _ { none }
  }

  expect simulation.merge_all().contains("Merged save:")
}

test "a refusal is reported, and the script goes on" with scenarios {
  with_script(war_game + "phone: choose war 1\nphone: collect badges outlaw", () => {
    expect printed(run_command("script")) == """
      Line 6 was refused: no choice has been shown for that story.
      Merged save:
        badges  outlaw
        war     ally=none reward=none
      """
  })
}

test "a refusal counts lines of all three endings" with scenarios {
  text = "# my game\rwallet gold 10\rdevice a\r\r\na: spend gold 4 # a potion\n\ra: spend gold 7\r"
  expect_output(text, """
    Line 7 was refused: that wallet doesn't hold enough.
    Synced 1 device. Packets so far: 0 sent, 0 lost, 0 repeated.
    Merged save:
      gold  6 (earned 10, spent 4)
    """)
}

test "an event after a comment that ends in a carriage return is played" with scenarios {
  expect_output(
    "total t\ndevice a\n# note\ra: add t 5\na: add t 1\n",
    """
      Synced 1 device. Packets so far: 0 sent, 0 lost, 0 repeated.
      Merged save:
        t  6 (a 6)
      """,
  )
}
