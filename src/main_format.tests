// These tests give the real main awkward files: first their characters, then their comments, and
// then their rules.
import server/scenarios { CommandResult, read_file, run_command, write_file }
import ./dishes { bowl, fries, vegan_bowl, wings }
import ./main { refusal, with_tool }

test "a lone CR ends a line" with scenarios {
  with_tool(() => {
    broth = "Dish: Ramen\nBroth: pick 1\n  Shoyu\n  Miso\n"
    expect run_command("", input: "{broth}# Allergy\rShoyu excludes Peanut\n")
      == refusal(1, "line 6: no option is called \"Peanut\"")
    mixed = "Dish: Ramen\r\nBroth: pick 1\r  Shoyu\n  Miso\r\n\rShoyu needs Tea\r"
    expect run_command("", input: mixed) == refusal(1, "line 6: no option is called \"Tea\"")

    text = "{broth}Toppings: pick any\n  Corn\nCorn needs Miso\n"
    write_file("ramen.dish", text.replace("\n", "\r"))
    expect run_command("ramen.dish -o ramen.svg") == CommandResult {}
    expect read_file("ramen.svg") == run_command("", input: text).stdout
  })
}

test "a line separator or a control character is refused, before any other mistake" with scenarios {
  (input, line, code) = each(
    (
      "Dish: Ramen\nBroth: pick 1\n  Shoyu\n  Miso\n# Allergy\u{2028}Shoyu excludes Miso\n",
      5,
      "2028",
    ),
    ("Dish: Ramen\nBroth: pick lots\n  Shoyu\u{b}  Miso\n", 3, "000B"),
  )

  with_tool(() => {
    expect run_command("-o out.svg", input: input)
      == refusal(1, "line {line}: the invisible character U+{code} isn't allowed")
    expect read_file("out.svg") is none
  })
}

test "a pasted dish is drawn as it looks, with its emoji as the outline has them" with scenarios {
  with_tool(() => {
    groups = "Dish: Ramen\nBroth: pick 1\n  Shoyu\n  Miso\nToppings: pick any\n"
    options = "  \u{202a}Corn\u{202c}\u{200b}\n  Hot 🌶\u{fe0f}\n"
    rules = "\u{200b}Corn needs Mi\u{ad}so\nHot 🌶 excludes Shoyu\n"
    write_file("ramen.dish", "\u{feff}{groups}{options}{rules}")
    expect run_command("ramen.dish -o ramen.svg") == CommandResult {}

    typed = "{groups}  Corn\n  Hot 🌶\u{fe0f}\nCorn needs Miso\nHot 🌶\u{fe0f} excludes Shoyu\n"
    svg = run_command("", input: typed).stdout
    expect read_file("ramen.svg") == svg
    expect svg.contains(">Hot 🌶\u{fe0f}<") and svg.contains(">Hot 🌶\u{fe0f} excludes Shoyu<")
  })
}

test "a heading that would be taken for a comment is refused" with scenarios {
  input = "Dish: Burger\nExtras: pick any\n  Vegan\n"
    + "# of patties: pick 1\n  # All beef\n  Single\n  Double\nVegan excludes Single and Double\n"

  with_tool(() => {
    result = run_command("--check", input: input)
    expect result.exit_code == 1 and result.stdout == ""
    expect result.stderr.contains("line 4: ") and result.stderr.contains("comment out")
  })
}

test "a group that's commented out whole is fine, and so are other comments" with scenarios {
  input = "Dish: Ramen\nCorn needs Miso\n"
    + "Broth: pick 1\n  Miso\n#    Heat: pick 1\n#      Mild\n#      Hot\n  Shoyu\n"
    + "Corn needs Shoyu\n  # Checked in May\n"
    + "Toppings: pick any\n# Tip: pick the corn\n  Corn\n  #² Nori\n"

  with_tool(() => {
    expect run_command("--check", input: input)
      == CommandResult { exit_code: 4, stdout: "Ramen: Corn can never be ordered\n" }
  })
}

test "a name may be numbered with a full-width or an Arabic digit" with scenarios {
  input = "Dish: Lunch\nSet: pick 1\n  Plain\n  #\u{ff12} Combo\n  #\u{663} Combo\n"
    + "Drink: pick 1\n  Tea\n  Cola\n"
    + "#\u{ff12} Combo excludes any Drink\n#\u{663} Combo needs Tea and Cola\n"
  stdout = "Lunch: Plain is in every order\nLunch: #\u{ff12} Combo can never be ordered\n"
    + "Lunch: #\u{663} Combo can never be ordered\n"

  with_tool(() => {
    expect run_command("--check", input: input) == CommandResult { exit_code: 4, stdout }
  })
}

test "a rule that's wrapped onto an indented line is refused" with scenarios {
  (rule, line) = each(
    ("Vegan excludes Chicken\n  and Shrimp\n", 8),
    ("Vegan excludes Chicken,\n\n# Seafood\n  Shrimp\n", 10),
  )

  with_tool(() => {
    result = run_command("--check", input: vegan_bowl + rule)
    expect result.exit_code == 1 and result.stdout == ""
    expect result.stderr.contains("line {line}: ") and result.stderr.contains("one line")
  })
}

test "of several mistakes, a hidden heading or a wrapped rule is the one reported" with scenarios {
  (input, words) = each(
    (
      "Dish: Ramen\nBroth: pick 1\n  Miso\n    Heat: pick 2\n      Mild\n"
        + "# of eggs: pick 1\n  Miso needs Mild\n      Hot\n",
      "comment out",
    ),
    (
      "Dish: Ramen\nMiso needs Tea\nBroth: pick 2\n  Miso\nMiso excludes Shoyu\n  Shoyu\n",
      "one line",
    ),
  )

  with_tool(() => {
    result = run_command("--check", input: input)
    expect result.exit_code == 1 and result.stdout == ""
    expect result.stderr.contains("line 6: ") and result.stderr.contains(words)
  })
}

test "a rule may name a group that looks like a heading" with scenarios {
  input = "Dish: Box\nSides: Pick 2: pick up to 2\n  Fries\n  Slaw\nExtras: pick any\n  Dip\n"
    + "Dip needs any Sides: Pick 2\nDip excludes Fries and Slaw\n"

  with_tool(() => {
    expect run_command("--check", input: input)
      == CommandResult { exit_code: 4, stdout: "Box: Dip can never be ordered\n" }
  })
}

test "a path may pass through a group that has a rule's word" with scenarios {
  input = "Dish: Bowl\nDietary needs: pick 1\n  None\n  Vegan\nSauce: pick 1\n  None\n  Soy\n"
    + "Dietary needs > None needs Soy\nVegan excludes Sauce > None\n"
  stdout = "Bowl: Sauce > None can never be ordered\nBowl: Soy is in every order\n"

  with_tool(() => {
    expect run_command("--check", input: input) == CommandResult { exit_code: 4, stdout }
  })
}

test "\"#16 inch\" is an option, and a shared name means the top-level group" with scenarios {
  input =
    "Dish: Pizza\nSize: pick 1\n  12 inch\n  #16 inch\n  # 18 inch\nToppings: pick any\n  Egg\n"
      + "Side: pick 1\n  Fries\n    Toppings: pick 1\n      Cheese\n"
      + "12 inch excludes any Toppings\n#16 inch excludes Egg\n"
  stdout = "Pizza: Egg can never be ordered\nPizza: Fries is in every order\n"
    + "Pizza: Cheese is in every order\n"

  with_tool(() => {
    expect run_command("--check", input: input) == CommandResult { exit_code: 4, stdout }
  })
}

test "a list that's unclear is refused, with its line" with scenarios {
  (input, line, words) = each(
    ("{bowl}Dip needs Chicken or Shrimp and Egg\n", 11, "all or one"),
    ("{bowl}Dip needs Chicken, Shrimp\n", 11, "all or one"),
    ("{fries}Kids excludes Salt and pepper, Chili\n", 10, "two ways"),
    ("{wings}Fries excludes Sweet and sour, Mayo and Plain\n", 8, "\"Mayo\""),
    ("{bowl}Vegan excludes Egg or any Diet\n", 11, "different"),
    ("{bowl}Vegan excludes Egg or any Meat\n", 11, "\"any Meat\""),
  )

  with_tool(() => {
    result = run_command("", input: input)
    expect result.exit_code == 1 and result.stdout == ""
    expect result.stderr.starts_with("menu-diagram: line {line}: ")
      and result.stderr.contains(words)
  })
}

test "a list isn't listed as the one option that its usual wording names" with scenarios {
  dish = "Dish: Fries\nSize: pick 1\n  Kids\n  Large\n"
    + "Seasoning: pick any\n  Salt\n  Pepper\n  Salt and Pepper\n"
    + "Kids excludes Salt, Pepper\nLarge needs Salt, and Pepper\n"

  with_tool(() => {
    write_file("a.dish", dish)
    write_file("a.svg", "<svg>\nDish: Fries\n</svg>\n")
    expect run_command("--check a.dish -o a.svg")
      == CommandResult { stdout: "Fries: every option can be ordered, and none is forced\n" }
    expect read_file("a.svg") is some(svg)
      and svg.contains(">Kids excludes Salt, Pepper<")
      and svg.contains(">Large needs Salt, and Pepper<")
  })
}

test "a lone \"any\" counts as a list, so it's listed as written if need be" with scenarios {
  dish = "Dish: Fries\nSize: pick 1\n  Kids\n  Large\n    Dip: pick 1\n      Mayo\n"
    + "Seasoning: pick any\n  Chili\n  Any dip\nChili needs any Large > Dip\nKids needs Chili\n"
  stdout = "Fries: Kids can never be ordered\nFries: Large is in every order\n"
    + "Fries: Mayo is in every order\n"

  with_tool(() => {
    write_file("a.dish", dish)
    expect run_command("--check a.dish -o a.svg") == CommandResult { exit_code: 4, stdout }
    expect read_file("a.svg") is some(svg) and svg.contains(">Chili needs any Large &gt; Dip<")
  })
}
