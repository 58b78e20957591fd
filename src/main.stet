// savemerge SCRIPT [--seed N]
import cli
import io
import system
import ./script { Script }
import ./simulation { Choice, Simulation }

// Plays a script on simulated devices, syncs them, and prints the merged save. Where a story has
// diverged, asks which branch to keep.
data Options {
  script: cli.File,
  seed: Int = 1,  // decides what the network does
}

Options is cli.Cli { script as "SCRIPT", seed as "--seed N" }

// Returns the position of the branch to keep, or none if the player would rather not say yet.
fn ask(choice: Choice) -> Int? {
  loop {
    Console.print(
      "Which branch of {choice.story} do you keep? "
        + "Type 1 to {choice.branch_count}, or just Enter to keep them all for now."
    )
    answer = try io.read_stdin_line(system.no_limit)
    if answer.trim().is_empty() { return none }
    if answer.trim().to_int() is some(number) and 1 <= number <= choice.branch_count {
      return number - 1
    }
  }
}

fn settle(edit simulation: Simulation) {
  Console.print(simulation.merge_all())
  var has_chosen = false
  for choice in simulation.open_choices() {
    at = ask(choice) else continue
    simulation.choose(choice.story, at)
    has_chosen = true
  }

  if has_chosen { Console.print(simulation.merge_all()) }
}

fn run(script: Script, seed: Int) {
  var simulation = Simulation(script, seed)
  for line in script.lines {
    // A refusal can depend on what the network did, so it's an outcome and not a bad script.
    output = simulation.perform(line.event) catch refusal {
      Console.print("Line {line.number} was refused: {refusal.message}.")
      continue
    }

    if output is some(text) { Console.print(text) }
  }

  settle(edit simulation)
}

fn report_error(message: Str) -> u8 { io.report(2, "savemerge: {system.unquoted_line(message)}") }

fn main() -> u8 {
  options = cli.read<Options>("savemerge") catch e { return cli.report(e) }
  text = io.read_text(options.script.path()) catch e { return report_error("{e}") }
  parsed = script.parse(text) catch e {
    place = e.line.map(number => "line {number}: ") else ""
    return report_error("{place}{e.message}")
  }

  run(parsed, options.seed) catch e { return report_error("{e}") }
  0
}
