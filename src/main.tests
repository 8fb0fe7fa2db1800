// These tests run the real main on a simulated machine.
import server/scenarios { CommandResult, read_file, run_command, write_file }
import ./dishes {
  bowl, clashing_set, fries, miso_ramen, plain_wings, soup, spoiled_bowl, two_heats, vegan_bowl,
  wings,
}
import ./helpers { example_dish, example_text, svg_of }

pub fn with_tool(scene: fn()) {
  scenarios.run(main, autostart: false, files: [("soup.dish", soup)], scene)
}

pub fn refusal(exit_code: u8, message: Str) -> CommandResult {
  CommandResult { exit_code, stderr: "menu-diagram: {message}\n" }
}

test "the same diagram is printed or saved, from a file or standard input" with scenarios {
  with_tool(() => {
    svg = run_command("soup.dish").stdout
    expect svg.starts_with("<svg ") and svg.ends_with("</svg>\n") and svg.contains(">exactly 1<")
    expect run_command("", input: soup) == CommandResult { stdout: svg }
    expect run_command("- -o -", input: soup) == CommandResult { stdout: svg }
    expect run_command("soup.dish -o soup.svg") == CommandResult {}
    expect read_file("soup.svg") == svg
  })
}

test "each rule is drawn with its number" with scenarios {
  with_tool(() => {
    svg = run_command("", input: soup + "Miso excludes Shio\nMiso needs Shio").stdout
    expect svg.lines().count(line => line.contains("rule excludes") and line.contains(">1<")) == 1
    expect svg.lines().count(line => line.contains("rule needs") and line.contains(">2<")) == 1
  })
}

test "the search limit can be set" with scenarios {
  with_tool(() => {
    expect run_command("soup.dish --limit 0").stdout.contains(">undecided<")
    expect run_command("soup.dish --limit -1").exit_code == 2
  })
}

test "the command draws the dish that it's given, with just the steps that it's given"
    with scenarios {
  with_tool(() => {
    for steps in [Size(10_000), 15_000, 20_000] {
      expect run_command("--limit {steps}", input: example_text()).stdout
        == svg_of(example_dish(), steps)
    }
  })
}

test "names can't add markup" with scenarios {
  with_tool(() => {
    svg = run_command("", input: "Dish: <script\nA&B: pick 1\n <img\u{ffff}").stdout
    expect svg.contains("&lt;script")
      and svg.contains("A&amp;B")
      and svg.contains("&lt;img\u{fffd}")
    expect not svg.contains("<script") and not svg.contains("<img")
  })
}

test "each failure has its message and exit code, and saves nothing" with scenarios {
  with_tool(() => {
    write_file("latin1.dish", [u8(0xe9)])
    expect run_command("-o out.svg", input: "Dish: D\nG: pick 1\n a\na needs b")
      == refusal(1, "line 4: no option is called \"b\"")
    expect run_command("latin1.dish -o out.svg") == refusal(1, "the dish's file isn't UTF-8 text")
    expect run_command("x -o out.svg") == refusal(2, "\"x\": no such file or folder")
    expect run_command("soup.dish -o ./soup.dish")
      == refusal(2, "--out would overwrite a dish's file")
    expect run_command("soup.dish -o no/out.svg").exit_code == 3
    expect read_file("out.svg") is none and read_file("soup.dish") == soup
  })
}

test "a list that's unclear is refused, with its line" with scenarios {
  (input, line, words) = each(
    ("{bowl}Dip needs Chicken or Shrimp and Egg\n", 11, "all or one"),
    ("{bowl}Dip needs Chicken, Shrimp\n", 11, "all or one"),
    ("{fries}Kids excludes Salt and pepper, Chili\n", 10, "two ways"),
    ("{wings}Fries excludes Sweet and sour, Mayo and Plain\n", 8, "\"Mayo\""),
    ("{bowl}Vegan excludes Egg or any Diet\n", 11, "different"),
    ("{bowl}Vegan excludes Egg or any Meat\n", 11, "\"any Meat\""),
  )

  with_tool(() => {
    result = run_command("", input: input)
    expect result.exit_code == 1 and result.stdout == ""
    expect result.stderr.starts_with("menu-diagram: line {line}: ")
      and result.stderr.contains(words)
  })
}

test "a lone CR ends a line" with scenarios {
  with_tool(() => {
    broth = "Dish: Ramen\nBroth: pick 1\n  Shoyu\n  Miso\n"
    expect run_command("", input: "{broth}# Allergy\rShoyu excludes Peanut\n")
      == refusal(1, "line 6: no option is called \"Peanut\"")
    mixed = "Dish: Ramen\r\nBroth: pick 1\r  Shoyu\n  Miso\r\n\rShoyu needs Tea\r"
    expect run_command("", input: mixed) == refusal(1, "line 6: no option is called \"Tea\"")

    text = "{broth}Toppings: pick any\n  Corn\nCorn needs Miso\n"
    write_file("ramen.dish", text.replace("\n", "\r"))
    expect run_command("ramen.dish -o ramen.svg") == CommandResult {}
    expect read_file("ramen.svg") == run_command("", input: text).stdout
  })
}

test "a line separator or a control character is refused, before any other mistake" with scenarios {
  (input, line, code) = each(
    (
      "Dish: Ramen\nBroth: pick 1\n  Shoyu\n  Miso\n# Allergy\u{2028}Shoyu excludes Miso\n",
      5,
      "2028",
    ),
    ("Dish: Ramen\nBroth: pick lots\n  Shoyu\u{b}  Miso\n", 3, "000B"),
  )

  with_tool(() => {
    expect run_command("-o out.svg", input: input)
      == refusal(1, "line {line}: the invisible character U+{code} isn't allowed")
    expect read_file("out.svg") is none
  })
}

test "a pasted dish is drawn as it looks, with its emoji as the outline has them" with scenarios {
  with_tool(() => {
    groups = "Dish: Ramen\nBroth: pick 1\n  Shoyu\n  Miso\nToppings: pick any\n"
    options = "  \u{202a}Corn\u{202c}\u{200b}\n  Hot 🌶\u{fe0f}\n"
    rules = "\u{200b}Corn needs Mi\u{ad}so\nHot 🌶 excludes Shoyu\n"
    write_file("ramen.dish", "\u{feff}{groups}{options}{rules}")
    expect run_command("ramen.dish -o ramen.svg") == CommandResult {}

    typed = "{groups}  Corn\n  Hot 🌶\u{fe0f}\nCorn needs Miso\nHot 🌶\u{fe0f} excludes Shoyu\n"
    svg = run_command("", input: typed).stdout
    expect read_file("ramen.svg") == svg
    expect svg.contains(">Hot 🌶\u{fe0f}<") and svg.contains(">Hot 🌶\u{fe0f} excludes Shoyu<")
  })
}

test "--check prints its lines, and with -o saves the same diagram as ever" with scenarios {
  (input, exit_code, stdout) = each(
    (spoiled_bowl, 4, "Bowl: Dip can never be ordered\n"),
    (plain_wings, 0, "Wings: every option can be ordered, and none is forced\n"),
    (
      miso_ramen,
      0,
      """
        Miso Ramen: Hot can't be left out once Miso is picked
        Miso Ramen: Nori is in every order

        """,
    ),
    (
      two_heats,
      4,
      """
        Ramen: Thin is in every order
        Ramen: Broth > Miso > Heat > Mild can't be left out once Miso is picked
        Ramen: Broth > Miso > Heat > Hot can never be ordered
        Ramen: Kimchi can never be ordered
        Ramen: Butter can never be ordered

        """,
    ),
    (
      clashing_set,
      4,
      """
        Set: Rice can never be ordered
        Set: Soup can never be ordered
        Set: Tea can never be ordered

        """,
    ),
  )

  with_tool(() => {
    write_file("a.dish", input)
    for arguments in ["--check", "- --check", "a.dish --check", "--check a.dish -o a.svg"] {
      expect run_command(arguments, input: input) == CommandResult { exit_code, stdout }
    }

    expect read_file("a.svg") == run_command("a.dish").stdout
  })
}

test "a rule that's wrapped onto an indented line is refused" with scenarios {
  (rule, line) = each(
    ("Vegan excludes Chicken\n  and Shrimp\n", 8),
    ("Vegan excludes Chicken,\n\n# Seafood\n  Shrimp\n", 10),
  )

  with_tool(() => {
    result = run_command("--check", input: vegan_bowl + rule)
    expect result.exit_code == 1 and result.stdout == ""
    expect result.stderr.contains("line {line}: ") and result.stderr.contains("one line")
  })
}

test "a heading that would be taken for a comment is refused" with scenarios {
  input = "Dish: Burger\nExtras: pick any\n  Vegan\n"
    + "# of patties: pick 1\n  # All beef\n  Single\n  Double\nVegan excludes Single and Double\n"

  with_tool(() => {
    result = run_command("--check", input: input)
    expect result.exit_code == 1 and result.stdout == ""
    expect result.stderr.contains("line 4: ") and result.stderr.contains("comment out")
  })
}

test "a group that's commented out whole is fine, and so are other comments" with scenarios {
  input = "Dish: Ramen\nCorn needs Miso\n"
    + "Broth: pick 1\n  Miso\n#    Heat: pick 1\n#      Mild\n#      Hot\n  Shoyu\n"
    + "Corn needs Shoyu\n  # Checked in May\n"
    + "Toppings: pick any\n# Tip: pick the corn\n  Corn\n  #² Nori\n"

  with_tool(() => {
    expect run_command("--check", input: input)
      == CommandResult { exit_code: 4, stdout: "Ramen: Corn can never be ordered\n" }
  })
}

test "a name may be numbered with a full-width or an Arabic digit" with scenarios {
  input = "Dish: Lunch\nSet: pick 1\n  Plain\n  #\u{ff12} Combo\n  #\u{663} Combo\n"
    + "Drink: pick 1\n  Tea\n  Cola\n"
    + "#\u{ff12} Combo excludes any Drink\n#\u{663} Combo needs Tea and Cola\n"
  stdout = "Lunch: Plain is in every order\nLunch: #\u{ff12} Combo can never be ordered\n"
    + "Lunch: #\u{663} Combo can never be ordered\n"

  with_tool(() => {
    expect run_command("--check", input: input) == CommandResult { exit_code: 4, stdout }
  })
}

test "a list isn't listed as the one option that its usual wording names" with scenarios {
  dish = "Dish: Fries\nSize: pick 1\n  Kids\n  Large\n"
    + "Seasoning: pick any\n  Salt\n  Pepper\n  Salt and Pepper\n"
    + "Kids excludes Salt, Pepper\nLarge needs Salt, and Pepper\n"

  with_tool(() => {
    write_file("a.dish", dish)
    write_file("a.svg", "<svg>\nDish: Fries\n</svg>\n")
    expect run_command("--check a.dish -o a.svg")
      == CommandResult { stdout: "Fries: every option can be ordered, and none is forced\n" }
    expect read_file("a.svg") is some(svg)
      and svg.contains(">Kids excludes Salt, Pepper<")
      and svg.contains(">Large needs Salt, and Pepper<")
  })
}

test "a dish that the search couldn't settle doesn't pass --check" with scenarios {
  with_tool(() => {
    expect run_command("soup.dish --check --limit 0 -o soup.svg") == CommandResult {
      exit_code: 5,
      stdout: "Soup: Miso is undecided\nSoup: Shio is undecided\n",
    }

    expect read_file("soup.svg") == run_command("soup.dish --limit 0").stdout
  })
}

test "--check is refused if the diagram would be printed too" with scenarios {
  with_tool(() => {
    expect run_command("--check {each("-o -", "--out -", "missing -o -")}", input: plain_wings)
      == refusal(2, "--check can't be used with -o -, since only one of them can be printed")
  })
}

test "with --check, each failure keeps its message and exit code, and prints no lines"
    with scenarios {
  (arguments, exit_code, words) = each(
    ("", 1, "line 7"),
    ("latin1.dish -o out.svg", 1, "UTF-8"),
    ("missing -o out.svg", 2, "no such file"),
    ("a.dish --limit -1", 2, "--limit"),
    ("a.dish -o a.dish", 2, "overwrite"),
    ("a.dish -o no/out.svg", 3, "couldn't write the diagram"),
  )

  with_tool(() => {
    write_file("latin1.dish", [u8(0xe9)])
    write_file("a.dish", spoiled_bowl)
    input = "{plain_wings}Buffalo needs Ranch\n"
    result = run_command("--check {arguments}", input: input)
    expect result == run_command(arguments, input: input)
    expect result.exit_code == exit_code and result.stdout == "" and result.stderr.contains(words)
    expect read_file("out.svg") is none and read_file("a.dish") == spoiled_bowl
  })
}
