import ./dishes { sizes }
import ./helpers { mistake_in }
import ./mistake { Problem }
import ./model
import ./writer

test "a dish reads back from its file, however that's written" (seed: u32, style: u32) {
  for dish in [model.wordy_dish(seed), model.namesake_dish(seed), model.jargon_dish(seed)] {
    expect parse(writer.text_of(dish, style)) == dish
  }
}

test "tabs, CR LF and a byte-order mark are accepted" {
  expect parse("\u{feff}Dish: D\r\nG: pick 1\r\n\ta\r\n") == parse("Dish: D\nG: pick 1\n a")
}

test "wherever a file is cut, its start never gives the wrong answer about being a dish" {
  (text, is_dish) = each(
    ("\u{feff} # Dish\r\n\r\n\u{200d} Di\u{ad}sh \u{fe0f} :\t\u{200d} Soup", true),
    ("# Dish: Soup\nDish:\nSoup", false),
    ("#1\nDish: Soup", false),
    ("<svg", false),
  )

  expect names_dish(text) == is_dish
  for size in 0..text.char_count() { expect names_dish(text.first_chars(size)) != (not is_dish) }
}

test "the first mistake is reported, but one in the outline comes before any in a rule" {
  expect mistake_in("Dish: D\nG: pick 1\n a\na needs b\na needs c") == (4, :unknown_option("b"))
  expect mistake_in("Dish: D\nG: pick 1\n a\na needs b\nEgg\nTofu") == (5, :expected_group)
}

test "a line that's indented below a rule is a mistake in the outline, unless it's a rule too" {
  (rest, line, problem) = each(
    ("G: pick 1\na needs b\n a\n b", 4, Problem.wrapped_rule),
    ("G: pick 2\n a\na needs b\n b", 5, Problem.wrapped_rule),
    ("x needs y\nG: pick 1\n a\na needs b\n b\nEgg", 6, Problem.wrapped_rule),
    (
      "S: Pick 1: pick 1\n a\n b\nx > a needs any S: Pick 1\na needs b\n c",
      7,
      Problem.wrapped_rule,
    ),
    ("G: pick 1\n a\n  H: pick 2\n   c\na needs b\n b", 4, Problem.too_few_options(2, 1)),
    ("G: pick 1\n a\n b\na needs b\n b needs a\n c", 6, Problem.indented_rule),
  )

  expect mistake_in("Dish: D\n{rest}") == (line, problem)
}

test "a comment that hides a heading is a mistake in the outline" {
  (text, line, problem) = each(
    ("# H: pick 1\n Dish: D\nG: pick 1\n a", 1, Problem.hidden_heading),
    ("Dish: D\nG: pick 2\n a\n#H:PICK  up to 2 \n\n b", 4, Problem.hidden_heading),
    ("Dish: D\nG: pick 1\n a\n# H: pick 1\n  # I: pick 1\n b", 4, Problem.hidden_heading),
    ("Dish: D\nG: pick 1\n a\n# H: pick 1\n# I: pick 1\n b", 5, Problem.hidden_heading),
    ("Dish: D\nG: pick 1\n a\nx needs y\n# H: pick 1\n b\nEgg", 5, Problem.hidden_heading),
    ("Dish: D\nG: pick 1\n a\n b\n# H: pick 1\n a needs b", 5, Problem.hidden_heading),
    ("Dish: D\nG: pick 1\n a\n  H: pick 1\n#: pick 1\n a needs b\n   b", 5, Problem.hidden_heading),
    ("Dish: D\nG: pick 1\n a\n a\n# H: pick 1\n b", 4, Problem.repeated_name("a")),
    ("Dish: D\nG: pick 1\n a\n  H: pick 1\n# I: pick 1\n b", 4, Problem.no_options),
  )

  expect mistake_in(text) == (line, problem)
}

test "damaged input is read or refused, and never panics" (position: u16, new_byte: u8?) {
  var input = copy "{sizes}\nSmall needs Gyoza > Large".bytes
  index = Int(position) % input.size
  if new_byte is some(byte) { input[index] = byte } else { input.truncate(index) }
  _ = mistake_in(input.utf8_lossy())
}
