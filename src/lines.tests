import ./parse { parse }

fn kinds_in(text: Str) -> List<(Int, Kind)> {
  all_lines = split_lines(text)
  lines = numbered_lines(all_lines)
  classify(lines).map(classified => (classified.line.number, classified.kind))
}

test "each line has its kind, and blank lines and plain comments are left out" {
  expect kinds_in("""
    # A comment
    Dish: Ramen

    Dietary needs: pick any
      Vegan
    Vegan excludes Egg
      # A comment
      and Pork
      Egg needs Rice
    # of eggs: pick 1
      # Boiled: pick any
        Egg
    """)
    == [
      (2, :title),
      (4, :heading("Dietary needs", "any")),
      (5, :option("Vegan")),
      (6, :rule),
      (8, :rule_tail),
      (9, :indented_rule),
      (10, :hidden_heading),
      (12, :option("Egg")),
    ]
}

test "a rule that looks like a heading is one if it has options below it" {
  (below, is_heading) = each(
    ("", false),
    ("G: pick 1\n c", false),
    (" a needs b", false),
    ("a needs b\n c", false),
    (" c", true),
    ("# A comment\n a needs b\n c", true),
    ("# H: pick 1\n a needs b", true),
  )

  kinds = kinds_in("Dish: D\nSides: Pick 2: pick 1\n a\nb needs any Sides: Pick 2\n{below}")
  expect kinds[3].1 == if is_heading { Kind.heading("b needs any Sides", "2") } else { Kind.rule }
}

test "only a group's name can make a heading a rule, and not the dish's or a comment" {
  above = each("Dish: Pick 2: pick 1", "Dish: D\n#Dish: Pick 2: pick 1")
  expect kinds_in("{above}\nb needs any #Dish: Pick 2").last() is some((_, :heading(_, _)))
}

test "a numbered name isn't a comment" {
  dish = parse("Dish: D\nG: pick 1\n #1 Combo\n #Egg\n #")
  expect dish.options.map(option => option.name) == ["#1 Combo"]
}

test "a size after a \"#\", or a rule with a slip in its word, is an option" {
  name = each("#16 inch", "a exclude b", "a excludes: b")
  dish = parse("Dish: D\nG: pick 1\n a\n b\n {name}\n # 16 inch")
  expect dish.options.map(option => option.name) == ["a", "b", name]
}

test "a group's name may contain a rule's word" {
  expect parse("Dish: D\nDietary needs: pick any\n Vegan").groups[0].name == "Dietary needs"
}

test "a line with limits and options is a heading, even if it could be a rule" {
  dish =
    parse("Dish: D\nSides: Pick 1: pick 1\n a\n b\na excludes any Sides: Pick 1\n c\na needs c")
  expect dish.groups[1].name == "a excludes any Sides" and dish.rules.size == 1
}

test "a tab isn't deeper than a space, on the line below a comment or on a comment between them" {
  below = each("\t\tb", "\t\t# A note\n  b")
  expect kinds_in("Dish: D\n # H: pick 1\n{below}").map(((_, kind)) => kind)
    == [:title, :option("b")]
}

test "a comment hides no heading without both valid limits and a deeper line next" {
  comment = each("# H: pick 2 to 1", "# H pick 1", " # H: pick 1", "# H: pick 1\n# A note")
  expect parse("Dish: D\nG: pick 1\n a\n{comment}\n b") == parse("Dish: D\nG: pick 1\n a\n b")
}
