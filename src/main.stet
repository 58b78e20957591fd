// savemerge SCRIPT [--seed N] [--random N]
import cli
import io
import system
import ./basics { Count }
import ./script { Event, Script }
import ./simulation { Choice, Simulation }

// Plays a script on simulated devices, syncs them, and prints the merged save. Where a story has
// diverged, asks which branch to keep.
data Options {
  script: cli.File,
  seed: Int = 1,      // decides what the network does, and the random lines
  random: Count = 0,  // go on for N random lines after the script
}

Options is cli.Cli {
  script as "SCRIPT", seed as "--seed N", random as "--random N"
}

// Returns the position of the branch to keep, or none if the player would rather not say yet.
fn ask(choice: Choice) -> Int? {
  loop {
    Console.print(
      "Which branch of {choice.story} do you keep? "
        + "Type 1 to {choice.branch_count}, or just Enter to keep them all for now."
    )
    answer = try io.read_stdin_line(system.no_limit)
    if answer.trim().is_empty() { return none }
    if answer.trim().to_int() is some(number) and 1 <= number <= choice.branch_count {
      return number - 1
    }
  }
}

fn settle(edit simulation: Simulation) {
  Console.print(simulation.merge_all())
  var has_chosen = false
  for choice in simulation.open_choices() {
    at = ask(choice) else continue
    simulation.choose(choice.story, at)
    has_chosen = true
  }

  if has_chosen { Console.print(simulation.merge_all()) }
}

// A refusal can depend on what the network did, so it's an outcome and not a bad script.
fn perform(edit simulation: Simulation, event: Event, label: Str) {
  output = simulation.perform(event) catch refusal { "{label} was refused: {refusal.message}." }
  if output is some(text) { Console.print(text) }
}

fn run(take script: Script, options: Options) {
  var simulation = Simulation(script, options.seed)
  for line in script.lines { perform(edit simulation, line.event, "Line {line.number}") }
  for _ in 0..options.random {
    line = simulation.improvise()
    Console.print("> {line}")
    perform(edit simulation, script.event_of(line), "That line")
  }

  settle(edit simulation)
}

fn report_error(message: Str) -> u8 { io.report(2, "savemerge: {system.unquoted_line(message)}") }

fn main() -> u8 {
  options = cli.read<Options>("savemerge") catch e { return cli.report(e) }
  text = io.read_text(options.script.path()) catch e { return report_error("{e}") }
  parsed = script.parse(text) catch e {
    place = e.line.map(number => "line {number}: ") else ""
    return report_error("{place}{e.message}")
  }

  run(parsed, options) catch e { return report_error("{e}") }
  0
}
