import server/scenarios { run_command }
import ../main { with_script }

const readme: [u8] = embed "../../README.md"
const example: [u8] = embed "../../examples/two-devices.txt"

fn is_in_readme(block: Str) -> Bool {
  indented = block.lines().map(line => if line == "" { "\n" } else { "    {line}\n" })
  readme.contains("\n\n{indented.join("")}\n")
}

test "the example in README.md runs as shown" with scenarios {
  expect is_in_readme(example.utf8_lossy())
  with_script(example.utf8_lossy(), () => {
    output = run_command("script", input: "2\n").stdout
    expect is_in_readme("$ echo 2 | tmp/main examples/two-devices.txt\n{output}")
  })
}
