import ./analysis { analyze }
import ./explain { Explanation }
import ./model
import ./parse { parse }

const ramen: [u8] = embed "../examples/ramen.dish"

fn report_on(text: Str, steps: Size = 10_000_000) -> List<Text> {
  dish = parse(text)
  report(dish, Names.new(dish), analyze(dish, steps))
    .flat_map(entry => [entry.heading] + entry.details)
}

test "each finding is explained by its rules and limits" {
  expect report_on(ramen.utf8_lossy()) == [
    "Truffle oil can never be ordered",
    "Because Tonkotsu excludes Tofu (rule 2), Truffle oil needs Tonkotsu (rule 8) and Truffle oil needs Tofu (rule 9).",
    "Scallions is in every order",
    "Because Spicy miso needs Chili oil (rule 3), Tonkotsu needs Scallions (rule 5), Shoyu needs Scallions (rule 6), Chili oil needs Scallions (rule 7) and Broth says “pick 1”.",
    "Chili oil can't be left out once Spicy miso is picked",
    "Because Spicy miso needs Chili oil (rule 3).",
  ]
}

test "options with the same explanation share an entry" {
  expect report_on("Dish: D\nG: pick 2\n a\n b")
    == ["a and b are in every order", "Because G says “pick 2”."]
}

test "a dish with nothing to pick can still be ordered" {
  expect report_on("Dish: D\nG: pick 0\n a")[0] == "a can never be ordered"
}

test "a long reason gives its rules by number" {
  expect report_on(model.too_few_sauces(2)) == [
    "This dish can never be ordered",
    "Because of rules 1, 2, 3, 4, 5 and 6, with the limits of Bowl 0, Bowl 1 and Bowl 2.",
  ]
}

test "only a dish that was fully tested gets the all-clear" {
  text = "Dish: D\nG: pick 1\n a\n b"
  expect report_on(text) == ["Every option can be ordered, and none is forced"]
  expect report_on(text, steps: 0)[0] == "Undecided: 2 options and the picks of 1 group"
}

test "further reasons are given, and so is a warning if there may be more" {
  dish = parse("Dish: D\nG: pick any\n a\n b\na needs b\nb needs a")
  why = Explanation { reasons: [[:rule(0)], [:rule(1)]], is_complete: false }
  sentences = explanation_text(Finding { verdict: :impossible, why }, dish, Names.new(dish))
  expect sentences[1] == "Also because b needs a (rule 2)."
  expect sentences[2].starts_with("The search limit was reached")
}
