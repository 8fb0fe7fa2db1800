// These tests check that README.md's example runs as it's shown.
import server/scenarios { run_command }
import ./helpers { page_of }
import ./main { with_tool }
import ./parse { parse }
import ./picture { link_hues, picture_in }

const readme: [u8] = embed "../README.md"
const lunch: [u8] = embed "../examples/lunch.dish"

// Whether README.md has a block with just this text.
fn is_shown(text: Str) -> Bool {
  block = text.lines().map(line => if line.is_empty() { "\n" } else { "    {line}\n" }).join("")
  readme.contains("\n\n{block}\n")
}

test "README.md shows its example's file, and the lines that --check prints for it" with scenarios {
  with_tool(() => {
    result = run_command("--check", input: lunch.utf8_lossy())
    expect is_shown(lunch.utf8_lossy())
    expect result.exit_code == 4 and is_shown(result.stdout)
  })
}

test "the rules of README.md's example have the colors that it says" {
  expect link_hues(picture_in(page_of(parse(lunch.utf8_lossy())))) == [:amber, :amber, :red, :red]
}
