import ./dishes { sizes }
import ./helpers { mistake_in }
import ./parse { parse }

test "rules can stand before and between groups, and ignore case" {
  dish = parse("Dish: D\nA needs b\nG: pick any\n a\nb  EXCLUDES a\nH: pick any\n b")
  expect dish.rules == [
    Rule { subject: 0, demand: :all_of, items: [:option(1)] },
    Rule { subject: 1, demand: :none_of, items: [:option(0)] },
  ]

  expect parse("{sizes}\nSmall needs CRÈME BRÛLÉE").rules[0].items == [:option(4)]
}

test "a path tells namesakes apart" {
  (path, target) = each(("Size > Large", 1), ("Gyoza>Large", 3), ("Side > Gyoza > Size > Large", 3))
  expect parse("{sizes}\nSmall needs {path}").rules[0].items == [:option(Size(target))]
}

test "the path that's suggested for a namesake works, even if it has a rule's word" {
  text = "Dish: D\nDietary needs: pick 1\n None\nSauce: pick 1\n None\n Soy"
  expect mistake_in("{text}\nNone excludes Soy")
    == (7, :ambiguous_option("None", "Dietary needs > None"))
  expect parse("{text}\nDietary needs > None excludes Soy\nSoy needs Dietary needs > None").rules
    == [
      Rule { subject: 0, demand: :none_of, items: [:option(2)] },
      Rule { subject: 2, demand: :all_of, items: [:option(0)] },
    ]
}

test "the path that's suggested for a namesake works, even if it has \": Pick\"" {
  text = "Dish: D\nStep 1: Pick a size: pick 1\n Large\nDrink: pick 1\n Large\n Tea"
  expect mistake_in("{text}\nLarge needs Tea")
    == (7, :ambiguous_option("Large", "Step 1: Pick a size > Large"))
  expect parse("{text}\nStep 1: Pick a size > Large needs Tea").rules
    == [Rule { subject: 0, demand: :all_of, items: [:option(2)] }]
}

test "a rule that can be read in two ways is refused" {
  text = """
    Dish: D
    G: pick any
      a
      b
        c needs d: pick any
          e
    a needs b: pick any
      c
    d: pick any
      e
    """

  expect mistake_in("{text}\na needs b > c needs d > e") == (11, :bad_rule)
}

test "a mistake in a rule is reported with its line" {
  (rule, problem) = each(
    ("Small needs", Problem.bad_rule),
    ("excludes Small", Problem.bad_rule),
    ("Small needs Gyoza excludes Small", Problem.bad_rule),
    ("  Small needs Gyoza", Problem.indented_rule),
    ("Small needs Rice", Problem.unknown_option("Rice")),
    ("Small needs Side", Problem.unknown_option("Side")),
    ("Small needs Size > Gyoza", Problem.unknown_option("Size > Gyoza")),
    ("Small needs Large", Problem.ambiguous_option("Large", "Size > Large")),
    ("Small excludes small", Problem.rule_on_itself),
    ("  Rice > Brown", Problem.reserved_sign),
  )

  expect mistake_in("{sizes}\n{rule}") == (10, problem)
}

test "a rule's right side may be a list" {
  (text, demand) = each(
    ("needs Gyoza, Gyoza > Large AND Crème brûlée", Demand.all_of),
    ("needs Gyoza, and Gyoza > Large,Crème brûlée", Demand.all_of),
    ("needs Gyoza, Gyoza > Large, OR Crème brûlée", Demand.one_of),
    ("needs Gyoza or Gyoza > Large, Crème brûlée", Demand.one_of),
    ("excludes Gyoza, Gyoza > Large, Crème brûlée", Demand.none_of),
    ("excludes Gyoza or Gyoza > Large and Crème brûlée", Demand.none_of),
  )

  expect parse("{sizes}\nSmall {text}").rules
    == [Rule { subject: 0, demand, items: [:option(2), :option(3), :option(4)] }]
}

fn targets_in(text: Str) -> List<Size> {
  dish = parse(text)
  dish.targets(dish.rules[0])
}

test "a group stands for the options directly in it, except the left one" {
  expect targets_in("{sizes}\nSmall excludes any Side") == [2, 4]
  expect targets_in("{sizes}\nSmall excludes ANY size") == [1]
  expect targets_in("{sizes}\nSmall excludes any Gyoza > Size") == [3]
}

test "an option that's reached twice counts once" {
  expect targets_in("{sizes}\nSmall excludes Crème brûlée, any Side, Gyoza") == [4, 2]
}

test "a right side that names an option is never split" {
  text = "Dish: D\nSpice: pick any\n Kids\n Salt\n Pepper\n Salt and pepper\n Any spice\n"
  expect targets_in("{text}Kids needs Salt and pepper") == [3]
  expect targets_in("{text}Kids excludes any Spice") == [4]
  expect targets_in("{text}Kids needs Salt and Spice > Pepper") == [1, 2]
}

test "a mistake in a list is reported with its line" {
  (rule, problem) = each(
    ("Small needs Gyoza, Crème brûlée", Problem.all_or_one),
    ("Small needs Gyoza or Gyoza > Large and Crème brûlée", Problem.all_or_one),
    ("Small needs Gyoza and any Size", Problem.all_or_one),
    ("Small needs Gyoza, any Size", Problem.all_or_one),
    ("Small needs Gyoza or Small", Problem.rule_on_itself),
    ("Small excludes Gyoza and Small", Problem.rule_on_itself),
    ("Gyoza > Large excludes Small or any Gyoza > Size", Problem.rule_on_itself),
    ("Small excludes Gyoza, Brown rice or Tea", Problem.unknown_option("Brown rice")),
    ("Small excludes any Gyoza", Problem.unknown_group("any Gyoza")),
    ("Small excludes Gyoza and Large", Problem.ambiguous_option("Large", "Size > Large")),
    ("Small excludes Gyoza,", Problem.no_name),
    ("Small or Gyoza excludes Crème brûlée", Problem.unknown_option("Small or Gyoza")),
    ("any Side excludes Small", Problem.unknown_option("any Side")),
  )

  expect mistake_in("{sizes}\n{rule}") == (10, problem)
}

test "groups that share a name need a path" {
  text = "Dish: D\nG: pick any\n a\n  H: pick 1\n   b\n c\n  H: pick 1\n   d\n"
  expect mistake_in("{text}c excludes any H") == (9, :ambiguous_group("H", "G > a > H"))
  expect targets_in("{text}c excludes any G > a > H") == [1]
}

test "a list may name a group that has a rule's word" {
  text = "Dish: D\nDietary needs: pick 1\n None\n Vegan\nSauce: pick 1\n None\n Soy\n"
  expect targets_in("{text}Soy excludes any Dietary needs") == [0, 1]
  expect targets_in("{text}Dietary needs > None excludes Soy, any Dietary needs") == [3, 1]
  expect mistake_in("{text}Soy excludes Dietary needs > None, Mayo") == (8, :unknown_option("Mayo"))
}

test "a rule may name a group whose name looks like a heading" {
  name = each("Step 1: Pick a size", "Sides: Pick 2", "Sides:pick", ": pick more")
  text = "Dish: D\n{name}: pick 1\n a\n b\nG: pick any\n Dip\n Egg\n"
  expect targets_in("{text}Dip excludes any {name}") == [0, 1]
  expect targets_in("{text}G > Dip excludes any {name} or Egg") == [0, 1, 3]
  expect targets_in("{text}Dip excludes Egg,any {name}") == [3, 0, 1]
  expect mistake_in("{text}Dip excludes any time: pick lots\n Tea") == (8, :bad_limits)
}

test "if two words could be the rule's, one option on each side comes before a list" {
  text = "Dish: D\nG: pick any\n a\n b\n e\na needs b or c: pick any\n d\nc: pick any\n x\n  d needs G: pick 1\n   e\n"
  rule = "a needs b or c > d needs G > e"
  expect parse(text + rule).rules == [Rule { subject: 3, demand: :all_of, items: [:option(2)] }]
  expect mistake_in("{text}{rule} or x") == (12, :ambiguous_list)
}
