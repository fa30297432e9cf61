// The examples in README.md.
import server/scenarios { run_command }
import ../main { with_routine }

const readme: [u8] = embed "../../README.md"
const pair: [u8] = embed "../../examples/pair.kites"
const landing: [u8] = embed "../../examples/landing.kites"

fn is_shown(text: Str) -> Bool {
  block = text.lines().map(line => if line.is_empty() { "" } else { "    {line}" })
  readme.contains("\n\n{block.join("\n")}\n\n")
}

test "README.md shows its routines, and the reports that they get" with scenarios {
  text = each(pair, landing).utf8_lossy()
  with_routine(text, () => {
    expect is_shown(text) and is_shown(run_command("routine out.svg").stdout)
  })
}
