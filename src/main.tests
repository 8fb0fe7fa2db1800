// These tests run the real main on a simulated machine. So do main_out.tests, main_check.tests
// and main_format.tests, which are about -o, --check and the dish's file.
import server/scenarios { CommandResult, read_file, run_command, write_file }
import ./dishes { soup }
import ./helpers { example_dish, example_text, svg_of }

pub fn with_tool(scene: fn()) {
  scenarios.run(main, autostart: false, files: [("soup.dish", soup)], scene)
}

pub fn refusal(exit_code: u8, message: Str) -> CommandResult {
  CommandResult { exit_code, stderr: "menu-diagram: {message}\n" }
}

test "the same diagram is printed or saved, from a file or standard input" with scenarios {
  with_tool(() => {
    svg = run_command("soup.dish").stdout
    expect svg.starts_with("<svg ") and svg.ends_with("</svg>\n") and svg.contains(">exactly 1<")
    expect run_command("", input: soup) == CommandResult { stdout: svg }
    expect run_command("- -o -", input: soup) == CommandResult { stdout: svg }
    expect run_command("soup.dish -o soup.svg") == CommandResult {}
    expect read_file("soup.svg") == svg
  })
}

test "each rule is drawn with its number" with scenarios {
  with_tool(() => {
    svg = run_command("", input: soup + "Miso excludes Shio\nMiso needs Shio").stdout
    expect svg.lines().count(line => line.contains("rule excludes") and line.contains(">1<")) == 1
    expect svg.lines().count(line => line.contains("rule needs") and line.contains(">2<")) == 1
  })
}

test "the search limit can be set" with scenarios {
  with_tool(() => {
    expect run_command("soup.dish --limit 0").stdout.contains(">undecided<")
    expect run_command("soup.dish --limit -1").exit_code == 2
  })
}

test "the command draws the dish that it's given, with just the steps that it's given"
    with scenarios {
  with_tool(() => {
    for steps in [Size(10_000), 15_000, 20_000] {
      expect run_command("--limit {steps}", input: example_text()).stdout
        == svg_of(example_dish(), steps)
    }
  })
}

test "names can't add markup" with scenarios {
  with_tool(() => {
    svg = run_command("", input: "Dish: <script\nA&B: pick 1\n <img\u{ffff}").stdout
    expect svg.contains("&lt;script")
      and svg.contains("A&amp;B")
      and svg.contains("&lt;img\u{fffd}")
    expect not svg.contains("<script") and not svg.contains("<img")
  })
}

test "each failure has its message and exit code, and saves nothing" with scenarios {
  with_tool(() => {
    write_file("latin1.dish", [u8(0xe9)])
    expect run_command("-o out.svg", input: "Dish: D\nG: pick 1\n a\na needs b")
      == refusal(1, "line 4: no option is called \"b\"")
    expect run_command("latin1.dish -o out.svg") == refusal(1, "the dish's file isn't UTF-8 text")
    expect run_command("x -o out.svg") == refusal(2, "\"x\": no such file or folder")
    expect run_command("soup.dish -o ./soup.dish")
      == refusal(2, "--out would overwrite a dish's file")
    expect run_command("soup.dish -o no/out.svg").exit_code == 3
    expect read_file("out.svg") is none and read_file("soup.dish") == soup
  })
}
