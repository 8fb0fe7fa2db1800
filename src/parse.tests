import ./dish { Demand, Group, Option, Rule }
import ./helpers { mistake_in }
import ./mistake { Problem }
import ./model
import ./names { Names }
import ./writer

test "an outline becomes nested groups and options" {
  dish = parse("""
    # A comment
    Dish:  Ramen   bowl

    Broth: pick 1
      Miso
        Heat: Pick up to 1
          Hot: very
      Shio
    Toppings: pick any
      Egg
    """)

  expect dish == Dish {
    name: "Ramen bowl",
    options: [
      Option { name: "Miso", group: 0 },
      Option { name: "Hot: very", group: 1 },
      Option { name: "Shio", group: 0 },
      Option { name: "Egg", group: 2 },
    ],
    groups: [
      Group { name: "Broth", owner: none, options: [0, 2], least: 1, most: 1 },
      Group { name: "Heat", owner: 0, options: [1], least: 0, most: 1 },
      Group { name: "Toppings", owner: none, options: [3], least: 0, most: none },
    ],
  }

  expect dish.parent(1) == 0 and dish.parent(2) is none
}

test "a dish reads back from its file, however that's written" (seed: u32, style: u32) {
  for dish in [model.wordy_dish(seed), model.namesake_dish(seed), model.jargon_dish(seed)] {
    expect parse(writer.text_of(dish, style)) == dish
  }
}

test "limits read back as they were written" {
  limits = each("pick 0", "pick 2", "pick 1 to 2", "pick up to 5", "pick at least 1", "pick any")
  expect parse("Dish: D\nG: {limits}\n a\n b").groups[0].limits_text() == limits
}

test "tabs, CR LF and a byte-order mark are accepted" {
  expect parse("\u{feff}Dish: D\r\nG: pick 1\r\n\ta\r\n") == parse("Dish: D\nG: pick 1\n a")
}

test "wherever a file is cut, its start never gives the wrong answer about being a dish" {
  (text, is_dish) = each(
    ("\u{feff} # Dish\r\n\r\n\u{200d} Di\u{ad}sh \u{fe0f} :\t\u{200d} Soup", true),
    ("# Dish: Soup\nDish:\nSoup", false),
    ("#1\nDish: Soup", false),
    ("<svg", false),
  )

  expect names_dish(text) == is_dish
  for size in 0..text.char_count() { expect names_dish(text.first_chars(size)) != (not is_dish) }
}

test "a numbered name isn't a comment" {
  dish = parse("Dish: D\nG: pick 1\n #1 Combo\n #Egg\n #")
  expect dish.options.map(option => option.name) == ["#1 Combo"]
}

test "a size after a \"#\", or a rule with a slip in its word, is an option" {
  name = each("#16 inch", "a exclude b", "a excludes: b")
  dish = parse("Dish: D\nG: pick 1\n a\n b\n {name}\n # 16 inch")
  expect dish.options.map(option => option.name) == ["a", "b", name]
}

test "limits that make no sense are refused" {
  limits = each("", "some", "-1", "2 to 1", "1 to", "1.5", "99999999999999999999")
  expect mistake_in("Dish: D\nG: pick {limits}\n a\n b") == (2, :bad_limits)
}

test "a mistake in the outline is reported with its line" {
  expect mistake_in("") == (1, :no_dish_name)
  expect mistake_in("\nG: pick 1\n a") == (2, :no_dish_name)
  expect mistake_in("Dish:") == (1, :no_dish_name)
  expect mistake_in("Dish: D") == (1, :no_groups)
  expect mistake_in("Dish: D\n: pick 1\n a") == (2, :no_name)
  expect mistake_in("Dish: D\n G: pick 1\n  a") == (2, :bad_indent)
  expect mistake_in("Dish: D\nG: pick 1\n  a\n b") == (4, :bad_indent)
  expect mistake_in("Dish: D\nG: pick 1\n a\n\tb") == (4, :bad_indent)
  expect mistake_in("Dish: D\nEgg") == (2, :expected_group)
  expect mistake_in("Dish: D\nG: pick 1\n a\n  b") == (4, :expected_group)
  expect mistake_in("Dish: D\nG: pick 1\n H: pick 1") == (3, :group_in_group)
  expect mistake_in("Dish: D\nG: pick 1\n egg\n Egg") == (4, :repeated_name("Egg"))
  expect mistake_in("Dish: D\nG: pick 1\n a\nG: pick 1\n b") == (4, :repeated_name("G"))
  expect mistake_in("Dish: D\nG: pick 1\nH: pick 1\n a") == (2, :no_options)
  expect mistake_in("Dish: D\nG: pick 2\n a") == (2, :too_few_options(2, 1))
}

const sizes = """
  Dish: D
  Size: pick 1
    Small
    Large
  Side: pick any
    Gyoza
      Size: pick 1
        Large
    Crème brûlée
  """

test "rules can stand before and between groups, and ignore case" {
  dish = parse("Dish: D\nA needs b\nG: pick any\n a\nb  EXCLUDES a\nH: pick any\n b")
  expect dish.rules == [
    Rule { subject: 0, demand: :all_of, items: [:option(1)] },
    Rule { subject: 1, demand: :none_of, items: [:option(0)] },
  ]

  expect parse("{sizes}\nSmall needs CRÈME BRÛLÉE").rules[0].items == [:option(4)]
}

test "a path tells namesakes apart" {
  (path, target) = each(("Size > Large", 1), ("Gyoza>Large", 3), ("Side > Gyoza > Size > Large", 3))
  expect parse("{sizes}\nSmall needs {path}").rules[0].items == [:option(Size(target))]
}

test "a shortened path is refused before it's taken for another option" (seed: u32, kept: u32) {
  dish = model.namesake_dish(seed)
  names = Names.new(dish)
  paths = List.filled_by(dish.options.size, option => writer.path_to(dish, option))
  for option, path in paths {
    var steps = List<Text>()
    for at, step in path {
      if at == path.size - 1 or ((kept >> (at % 32)) & 1) == 1 { steps.push(step) }
    }

    found = names.matches(steps.join(" > "))
    if paths.find(steps) is some(whole) {
      expect found == [whole]
    } else {
      expect found.has(option)
    }
  }
}

test "only a shared name is written as a path" {
  names = Names.new(parse(sizes))
  expect names.option(0) == "Small" and names.option(3) == "Side > Gyoza > Size > Large"
  expect names.group(1) == "Side" and names.group(2) == "Side > Gyoza > Size"
}

test "a group's name may contain a rule's word" {
  expect parse("Dish: D\nDietary needs: pick any\n Vegan").groups[0].name == "Dietary needs"
}

test "the path that's suggested for a namesake works, even if it has a rule's word" {
  text = "Dish: D\nDietary needs: pick 1\n None\nSauce: pick 1\n None\n Soy"
  expect mistake_in("{text}\nNone excludes Soy")
    == (7, :ambiguous_option("None", "Dietary needs > None"))
  expect parse("{text}\nDietary needs > None excludes Soy\nSoy needs Dietary needs > None").rules
    == [
      Rule { subject: 0, demand: :none_of, items: [:option(2)] },
      Rule { subject: 2, demand: :all_of, items: [:option(0)] },
    ]
}

test "the path that's suggested for a namesake works, even if it has \": Pick\"" {
  text = "Dish: D\nStep 1: Pick a size: pick 1\n Large\nDrink: pick 1\n Large\n Tea"
  expect mistake_in("{text}\nLarge needs Tea")
    == (7, :ambiguous_option("Large", "Step 1: Pick a size > Large"))
  expect parse("{text}\nStep 1: Pick a size > Large needs Tea").rules
    == [Rule { subject: 0, demand: :all_of, items: [:option(2)] }]
}

test "a rule that can be read in two ways is refused" {
  text = """
    Dish: D
    G: pick any
      a
      b
        c needs d: pick any
          e
    a needs b: pick any
      c
    d: pick any
      e
    """

  expect mistake_in("{text}\na needs b > c needs d > e") == (11, :bad_rule)
}

test "a mistake in a rule is reported with its line" {
  (rule, problem) = each(
    ("Small needs", Problem.bad_rule),
    ("excludes Small", Problem.bad_rule),
    ("Small needs Gyoza excludes Small", Problem.bad_rule),
    ("  Small needs Gyoza", Problem.indented_rule),
    ("Small needs Rice", Problem.unknown_option("Rice")),
    ("Small needs Side", Problem.unknown_option("Side")),
    ("Small needs Size > Gyoza", Problem.unknown_option("Size > Gyoza")),
    ("Small needs Large", Problem.ambiguous_option("Large", "Size > Large")),
    ("Small excludes small", Problem.rule_on_itself),
    ("  Rice > Brown", Problem.reserved_sign),
  )

  expect mistake_in("{sizes}\n{rule}") == (10, problem)
}

test "a rule's right side may be a list" {
  (text, demand) = each(
    ("needs Gyoza, Gyoza > Large AND Crème brûlée", Demand.all_of),
    ("needs Gyoza, and Gyoza > Large,Crème brûlée", Demand.all_of),
    ("needs Gyoza, Gyoza > Large, OR Crème brûlée", Demand.one_of),
    ("needs Gyoza or Gyoza > Large, Crème brûlée", Demand.one_of),
    ("excludes Gyoza, Gyoza > Large, Crème brûlée", Demand.none_of),
    ("excludes Gyoza or Gyoza > Large and Crème brûlée", Demand.none_of),
  )

  expect parse("{sizes}\nSmall {text}").rules
    == [Rule { subject: 0, demand, items: [:option(2), :option(3), :option(4)] }]
}

fn targets_in(text: Str) -> List<Size> {
  dish = parse(text)
  dish.targets(dish.rules[0])
}

test "a group stands for the options directly in it, except the left one" {
  expect targets_in("{sizes}\nSmall excludes any Side") == [2, 4]
  expect targets_in("{sizes}\nSmall excludes ANY size") == [1]
  expect targets_in("{sizes}\nSmall excludes any Gyoza > Size") == [3]
}

test "an option that's reached twice counts once" {
  expect targets_in("{sizes}\nSmall excludes Crème brûlée, any Side, Gyoza") == [4, 2]
}

test "a right side that names an option is never split" {
  text = "Dish: D\nSpice: pick any\n Kids\n Salt\n Pepper\n Salt and pepper\n Any spice\n"
  expect targets_in("{text}Kids needs Salt and pepper") == [3]
  expect targets_in("{text}Kids excludes any Spice") == [4]
  expect targets_in("{text}Kids needs Salt and Spice > Pepper") == [1, 2]
}

test "a mistake in a list is reported with its line" {
  (rule, problem) = each(
    ("Small needs Gyoza, Crème brûlée", Problem.all_or_one),
    ("Small needs Gyoza or Gyoza > Large and Crème brûlée", Problem.all_or_one),
    ("Small needs Gyoza and any Size", Problem.all_or_one),
    ("Small needs Gyoza, any Size", Problem.all_or_one),
    ("Small needs Gyoza or Small", Problem.rule_on_itself),
    ("Small excludes Gyoza and Small", Problem.rule_on_itself),
    ("Gyoza > Large excludes Small or any Gyoza > Size", Problem.rule_on_itself),
    ("Small excludes Gyoza, Brown rice or Tea", Problem.unknown_option("Brown rice")),
    ("Small excludes any Gyoza", Problem.unknown_group("any Gyoza")),
    ("Small excludes Gyoza and Large", Problem.ambiguous_option("Large", "Size > Large")),
    ("Small excludes Gyoza,", Problem.no_name),
    ("Small or Gyoza excludes Crème brûlée", Problem.unknown_option("Small or Gyoza")),
    ("any Side excludes Small", Problem.unknown_option("any Side")),
  )

  expect mistake_in("{sizes}\n{rule}") == (10, problem)
}

test "groups that share a name need a path" {
  text = "Dish: D\nG: pick any\n a\n  H: pick 1\n   b\n c\n  H: pick 1\n   d\n"
  expect mistake_in("{text}c excludes any H") == (9, :ambiguous_group("H", "G > a > H"))
  expect targets_in("{text}c excludes any G > a > H") == [1]
}

test "a list may name a group that has a rule's word" {
  text = "Dish: D\nDietary needs: pick 1\n None\n Vegan\nSauce: pick 1\n None\n Soy\n"
  expect targets_in("{text}Soy excludes any Dietary needs") == [0, 1]
  expect targets_in("{text}Dietary needs > None excludes Soy, any Dietary needs") == [3, 1]
  expect mistake_in("{text}Soy excludes Dietary needs > None, Mayo") == (8, :unknown_option("Mayo"))
}

test "a rule may name a group whose name looks like a heading" {
  name = each("Step 1: Pick a size", "Sides: Pick 2", "Sides:pick", ": pick more")
  text = "Dish: D\n{name}: pick 1\n a\n b\nG: pick any\n Dip\n Egg\n"
  expect targets_in("{text}Dip excludes any {name}") == [0, 1]
  expect targets_in("{text}G > Dip excludes any {name} or Egg") == [0, 1, 3]
  expect targets_in("{text}Dip excludes Egg,any {name}") == [3, 0, 1]
  expect mistake_in("{text}Dip excludes any time: pick lots\n Tea") == (8, :bad_limits)
}

test "a line with limits and options is a heading, even if it could be a rule" {
  dish =
    parse("Dish: D\nSides: Pick 1: pick 1\n a\n b\na excludes any Sides: Pick 1\n c\na needs c")
  expect dish.groups[1].name == "a excludes any Sides" and dish.rules.size == 1
}

test "if two words could be the rule's, one option on each side comes before a list" {
  text = "Dish: D\nG: pick any\n a\n b\n e\na needs b or c: pick any\n d\nc: pick any\n x\n  d needs G: pick 1\n   e\n"
  rule = "a needs b or c > d needs G > e"
  expect parse(text + rule).rules == [Rule { subject: 3, demand: :all_of, items: [:option(2)] }]
  expect mistake_in("{text}{rule} or x") == (12, :ambiguous_list)
}

test "the first mistake is reported, but one in the outline comes before any in a rule" {
  expect mistake_in("Dish: D\nG: pick 1\n a\na needs b\na needs c") == (4, :unknown_option("b"))
  expect mistake_in("Dish: D\nG: pick 1\n a\na needs b\nEgg\nTofu") == (5, :expected_group)
}

test "a line that's indented below a rule is a mistake in the outline, unless it's a rule too" {
  (rest, line, problem) = each(
    ("G: pick 1\na needs b\n a\n b", 4, Problem.wrapped_rule),
    ("G: pick 2\n a\na needs b\n b", 5, Problem.wrapped_rule),
    ("x needs y\nG: pick 1\n a\na needs b\n b\nEgg", 6, Problem.wrapped_rule),
    (
      "S: Pick 1: pick 1\n a\n b\nx > a needs any S: Pick 1\na needs b\n c",
      7,
      Problem.wrapped_rule,
    ),
    ("G: pick 1\n a\n  H: pick 2\n   c\na needs b\n b", 4, Problem.too_few_options(2, 1)),
    ("G: pick 1\n a\n b\na needs b\n b needs a\n c", 6, Problem.indented_rule),
  )

  expect mistake_in("Dish: D\n{rest}") == (line, problem)
}

test "a comment that hides a heading is a mistake in the outline" {
  (text, line, problem) = each(
    ("# H: pick 1\n Dish: D\nG: pick 1\n a", 1, Problem.hidden_heading),
    ("Dish: D\nG: pick 2\n a\n#H:PICK  up to 2 \n\n b", 4, Problem.hidden_heading),
    ("Dish: D\nG: pick 1\n a\n# H: pick 1\n  # I: pick 1\n b", 4, Problem.hidden_heading),
    ("Dish: D\nG: pick 1\n a\n# H: pick 1\n# I: pick 1\n b", 5, Problem.hidden_heading),
    ("Dish: D\nG: pick 1\n a\nx needs y\n# H: pick 1\n b\nEgg", 5, Problem.hidden_heading),
    ("Dish: D\nG: pick 1\n a\n b\n# H: pick 1\n a needs b", 5, Problem.hidden_heading),
    ("Dish: D\nG: pick 1\n a\n  H: pick 1\n#: pick 1\n a needs b\n   b", 5, Problem.hidden_heading),
    ("Dish: D\nG: pick 1\n a\n a\n# H: pick 1\n b", 4, Problem.repeated_name("a")),
    ("Dish: D\nG: pick 1\n a\n  H: pick 1\n# I: pick 1\n b", 4, Problem.no_options),
  )

  expect mistake_in(text) == (line, problem)
}

test "a comment hides no heading without both valid limits and a deeper line next" {
  comment = each("# H: pick 2 to 1", "# H pick 1", " # H: pick 1", "# H: pick 1\n# A note")
  expect parse("Dish: D\nG: pick 1\n a\n{comment}\n b") == parse("Dish: D\nG: pick 1\n a\n b")
}

test "damaged input is read or refused, and never panics" (position: u16, new_byte: u8?) {
  var input = copy "{sizes}\nSmall needs Gyoza > Large".bytes
  index = Int(position) % input.size
  if new_byte is some(byte) { input[index] = byte } else { input.truncate(index) }
  _ = mistake_in(input.utf8_lossy())
}
