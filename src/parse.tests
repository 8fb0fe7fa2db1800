import ./model
import ./outline

fn mistake_in(text: Str) -> (Int, Problem)? {
  _ = parse(text) catch mistake { return (mistake.line, mistake.problem) }
  none
}

test "an outline becomes nested groups and options" {
  dish = parse("""
    # A comment
    Dish:  Ramen   bowl

    Broth: pick 1
      Miso
        Heat: Pick up to 1
          Hot: very
      Shio
    Toppings: pick any
      Egg
    """)

  expect dish == Dish {
    name: "Ramen bowl",
    options: [
      Option { name: "Miso", group: 0 },
      Option { name: "Hot: very", group: 1 },
      Option { name: "Shio", group: 0 },
      Option { name: "Egg", group: 2 },
    ],
    groups: [
      Group { name: "Broth", owner: none, options: [0, 2], least: 1, most: 1 },
      Group { name: "Heat", owner: 0, options: [1], least: 0, most: 1 },
      Group { name: "Toppings", owner: none, options: [3], least: 0, most: none },
    ],
  }

  expect dish.parent(1) == 0 and dish.parent(2) is none
}

test "a dish reads back from its file, however that's written" (seed: u32, style: u32) {
  for dish in [model.wordy_dish(seed), model.namesake_dish(seed), model.jargon_dish(seed)] {
    expect parse(outline.text_of(dish, style)) == dish
  }
}

test "limits read back as they were written" {
  limits = each("pick 0", "pick 2", "pick 1 to 2", "pick up to 5", "pick at least 1", "pick any")
  expect parse("Dish: D\nG: {limits}\n a\n b").groups[0].limits_text() == limits
}

test "tabs, CR LF and a byte-order mark are accepted" {
  expect parse("\u{feff}Dish: D\r\nG: pick 1\r\n\ta\r\n") == parse("Dish: D\nG: pick 1\n a")
}

test "a numbered name isn't a comment" {
  dish = parse("Dish: D\nG: pick 1\n #1 Combo\n #Egg\n #")
  expect dish.options.map(option => option.name) == ["#1 Combo"]
}

test "limits that make no sense are refused" {
  limits = each("", "some", "-1", "2 to 1", "1 to", "1.5", "99999999999999999999")
  expect mistake_in("Dish: D\nG: pick {limits}\n a\n b") == (2, :bad_limits)
}

test "a mistake in the outline is reported with its line" {
  expect mistake_in("") == (1, :no_dish_name)
  expect mistake_in("\nG: pick 1\n a") == (2, :no_dish_name)
  expect mistake_in("Dish:") == (1, :no_dish_name)
  expect mistake_in("Dish: D") == (1, :no_groups)
  expect mistake_in("Dish: D\n: pick 1\n a") == (2, :no_name)
  expect mistake_in("Dish: D\n G: pick 1\n  a") == (2, :bad_indent)
  expect mistake_in("Dish: D\nG: pick 1\n  a\n b") == (4, :bad_indent)
  expect mistake_in("Dish: D\nG: pick 1\n a\n\tb") == (4, :bad_indent)
  expect mistake_in("Dish: D\nEgg") == (2, :expected_group)
  expect mistake_in("Dish: D\nG: pick 1\n a\n  b") == (4, :expected_group)
  expect mistake_in("Dish: D\nG: pick 1\n H: pick 1") == (3, :group_in_group)
  expect mistake_in("Dish: D\nG: pick 1\n egg\n Egg") == (4, :repeated_name("Egg"))
  expect mistake_in("Dish: D\nG: pick 1\n a\nG: pick 1\n b") == (4, :repeated_name("G"))
  expect mistake_in("Dish: D\nG: pick 1\nH: pick 1\n a") == (2, :no_options)
  expect mistake_in("Dish: D\nG: pick 2\n a") == (2, :too_few_options(2, 1))
}

const sizes = """
  Dish: D
  Size: pick 1
    Small
    Large
  Side: pick any
    Gyoza
      Size: pick 1
        Large
    Crème brûlée
  """

test "rules can stand anywhere, and ignore case" {
  dish = parse("Dish: D\nA needs b\nG: pick any\n a\nb  EXCLUDES a\n b")
  expect dish.rules == [
    Rule { subject: 0, demand: :all_of, items: [:option(1)] },
    Rule { subject: 1, demand: :none_of, items: [:option(0)] },
  ]

  expect parse("{sizes}\nSmall needs CRÈME BRÛLÉE").rules[0].items == [:option(4)]
}

test "a path tells namesakes apart" {
  (path, target) = each(("Size > Large", 1), ("Gyoza>Large", 3), ("Side > Gyoza > Size > Large", 3))
  expect parse("{sizes}\nSmall needs {path}").rules[0].items == [:option(Size(target))]
}

test "a shortened path is refused before it's taken for another option" (seed: u32, kept: u32) {
  dish = model.namesake_dish(seed)
  names = Names.new(dish)
  paths = List.filled_by(dish.options.size, option => outline.path_to(dish, option))
  for option, path in paths {
    var steps = List<Text>()
    for at, step in path {
      if at == path.size - 1 or ((kept >> (at % 32)) & 1) == 1 { steps.push(step) }
    }

    found = names.matches(steps.join(" > "))
    if paths.find(steps) is some(whole) {
      expect found == [whole]
    } else {
      expect found.has(option)
    }
  }
}

test "only a shared name is written as a path" {
  names = Names.new(parse(sizes))
  expect names.option(0) == "Small" and names.option(3) == "Side > Gyoza > Size > Large"
  expect names.group(1) == "Side" and names.group(2) == "Side > Gyoza > Size"
}

test "a group's name may contain a rule's word" {
  expect parse("Dish: D\nDietary needs: pick any\n Vegan").groups[0].name == "Dietary needs"
}

test "the path that's suggested for a namesake works, even if it has a rule's word" {
  text = "Dish: D\nDietary needs: pick 1\n None\nSauce: pick 1\n None\n Soy"
  expect mistake_in("{text}\nNone excludes Soy")
    == (7, :ambiguous_option("None", "Dietary needs > None"))
  expect parse("{text}\nDietary needs > None excludes Soy\nSoy needs Dietary needs > None").rules
    == [
      Rule { subject: 0, demand: :none_of, items: [:option(2)] },
      Rule { subject: 2, demand: :all_of, items: [:option(0)] },
    ]
}

test "the path that's suggested for a namesake works, even if it has \": Pick\"" {
  text = "Dish: D\nStep 1: Pick a size: pick 1\n Large\nDrink: pick 1\n Large\n Tea"
  expect mistake_in("{text}\nLarge needs Tea")
    == (7, :ambiguous_option("Large", "Step 1: Pick a size > Large"))
  expect parse("{text}\nStep 1: Pick a size > Large needs Tea").rules
    == [Rule { subject: 0, demand: :all_of, items: [:option(2)] }]
}

test "a rule that can be read in two ways is refused" {
  text = """
    Dish: D
    G: pick any
      a
      b
        c needs d: pick any
          e
    a needs b: pick any
      c
    d: pick any
      e
    """

  expect mistake_in("{text}\na needs b > c needs d > e") == (11, :bad_rule)
}

test "a mistake in a rule is reported with its line" {
  (rule, problem) = each(
    ("Small needs", Problem.bad_rule),
    ("excludes Small", Problem.bad_rule),
    ("Small needs Gyoza excludes Small", Problem.bad_rule),
    ("  Small needs Gyoza", Problem.indented_rule),
    ("Small needs Rice", Problem.unknown_option("Rice")),
    ("Small needs Side", Problem.unknown_option("Side")),
    ("Small needs Size > Gyoza", Problem.unknown_option("Size > Gyoza")),
    ("Small needs Large", Problem.ambiguous_option("Large", "Size > Large")),
    ("Small excludes small", Problem.rule_on_itself),
    ("  Rice > Brown", Problem.reserved_sign),
  )

  expect mistake_in("{sizes}\n{rule}") == (10, problem)
}

test "the first mistake is reported, but one in the outline comes before any in a rule" {
  expect mistake_in("Dish: D\nG: pick 1\n a\na needs b\na needs c") == (4, :unknown_option("b"))
  expect mistake_in("Dish: D\nG: pick 1\n a\na needs b\nEgg\nTofu") == (5, :expected_group)
}

test "damaged input is read or refused, and never panics" (position: u16, new_byte: u8?) {
  var input = copy "{sizes}\nSmall needs Gyoza > Large".bytes
  index = Int(position) % input.size
  if new_byte is some(byte) { input[index] = byte } else { input.truncate(index) }
  _ = mistake_in(input.utf8_lossy())
}
