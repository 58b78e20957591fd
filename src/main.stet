// savemerge SCRIPT [--seed N]
import cli
import io
import system
import ./script { Script }
import ./simulation { Simulation }

// Plays a script on simulated devices, syncs them, and prints the merged save.
data Options {
  script: cli.File,
  seed: Int = 1,  // decides what the network does
}

Options is cli.Cli { script as "SCRIPT", seed as "--seed N" }

fn run(script: Script, seed: Int) {
  var simulation = Simulation(script, seed)
  for line in script.lines {
    // A refusal can depend on what the network did, so it's an outcome and not a bad script.
    output = simulation.perform(line.event) catch refusal {
      Console.print("Line {line.number} was refused: {refusal.message}.")
      continue
    }

    if output is some(text) { Console.print(text) }
  }

  Console.print(simulation.merge_all())
}

fn report_error(message: Str) -> u8 { io.report(2, "savemerge: {system.unquoted_line(message)}") }

fn main() -> u8 {
  options = cli.read<Options>("savemerge") catch e { return cli.report(e) }
  text = io.read_text(options.script.path()) catch e { return report_error("{e}") }
  parsed = script.parse(text) catch e {
    place = e.line.map(number => "line {number}: ") else ""
    return report_error("{place}{e.message}")
  }

  run(parsed, options.seed)
  0
}
