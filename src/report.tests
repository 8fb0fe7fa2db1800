import ./analysis { analyze }
import ./dish { Rule }
import ./explain { Explanation }
import ./helpers { example_text }
import ./model
import ./parse { parse }

fn report_on(text: Str, steps: Size = 10_000_000) -> List<Text> {
  dish = parse(text)
  report(dish, Names.new(dish), analyze(dish, steps))
    .flat_map(entry => [entry.heading] + entry.details)
}

test "each finding is explained by its rules and limits" {
  expect report_on(example_text()) == [
    "Truffle oil can never be ordered",
    "Because Tonkotsu excludes Tofu (rule 2), Truffle oil needs Tonkotsu (rule 8) and Truffle oil needs Tofu (rule 9).",
    "Scallions is in every order",
    "Because Spicy miso needs Chili oil (rule 3), Tonkotsu needs Scallions (rule 5), Shoyu needs Scallions (rule 6), Chili oil needs Scallions (rule 7) and Broth says “pick 1”.",
    "Chili oil can't be left out once Spicy miso is picked",
    "Because Spicy miso needs Chili oil (rule 3).",
  ]
}

test "options with the same explanation share an entry" {
  expect report_on("Dish: D\nG: pick 2\n a\n b")
    == ["a and b are in every order", "Because G says “pick 2”."]
}

test "a dish with nothing to pick can still be ordered" {
  expect report_on("Dish: D\nG: pick 0\n a")[0] == "a can never be ordered"
}

test "a long reason gives its rules by number" {
  expect report_on(model.too_few_sauces(2)) == [
    "This dish can never be ordered",
    "Because of rules 1, 2, 3, 4, 5 and 6, with the limits of Bowl 0, Bowl 1 and Bowl 2.",
  ]
}

test "a reason names only the branches to blame" {
  text = "Dish: D\nG: pick any\n Vegan\n Pork\n Egg\nVegan needs Egg\nVegan excludes "
  expect report_on(text + each("Pork and Egg", "any G", "Egg, any G")) == [
    "Vegan can never be ordered",
    "Because Vegan needs Egg (rule 1) and Vegan excludes Egg (rule 2).",
  ]
}

test "a rule that needs one of several is named whole" {
  expect report_on("Dish: D\nG: pick any\n a\n b\n c\na needs any G\na excludes b or c")[1]
    == "Because a needs any G (rule 1), a excludes b (rule 2) and a excludes c (rule 2)."
}

test "a reason quotes a whole rule as the list of rules does, and a branch by itself" {
  text = "Dish: D\nG: pick any\n a\n b\n c\n b or c\n b and c\n"
  expect report_on("{text}a  needs b, or c\na excludes b, c")[1]
    == "Because a needs b, or c (rule 1), a excludes b (rule 2) and a excludes c (rule 2)."
}

test "a long reason gives each number once, and names the branches if only some are to blame" {
  text = "Dish: D\nG: pick 1\n a\n b\n c\n d\n e\n f\n g\n h\nH: pick any\n x\n y\n"
  expect report_on("{text}x excludes a, y and b\nx excludes c, d, e, f, g and h")[1]
    == "Because of rules 1 (for a and b) and 2, with the limits of G."
}

test "only a dish that was fully tested gets the all-clear" {
  text = "Dish: D\nG: pick 1\n a\n b"
  expect report_on(text) == ["Every option can be ordered, and none is forced"]
  expect report_on(text, steps: 0)[0] == "Undecided: 2 options and the picks of 1 group"
}

test "further reasons are given, and so is a warning if there may be more" {
  dish = parse("Dish: D\nG: pick any\n a\n b\na needs b\nb needs a")
  why = Explanation { reasons: [[:clause(0)], [:clause(1)]], is_complete: false }
  sentences =
    explanation_text(Finding { verdict: :impossible, why: Frozen.of(why) }, dish, Names.new(dish))
  expect sentences[1] == "Also because b needs a (rule 2)."
  expect sentences[2].starts_with("The search limit was reached")
}

// Returns each n for which the sentence has the word "{prefix}{n}", as random dishes' names are.
fn numbers_in(sentence: Str, prefix: Str) -> List<Size> {
  sentence.words()
    .filter_map(word => Size.of(try (try word.trim_chars(marks).strip_prefix(prefix)).to_int()))
}

const marks = ascii_set(",.()")

// Returns the rules and limits that a sentence about a random dish gives, which it has to quote
// rightly.
fn causes_in(sentence: Str, dish: Dish) -> List<Cause> {
  groups = numbers_in(sentence.replace("any g", "any-g"), "g")  // An item is no limit.
  is_short = sentence.contains("ecause of ")
  var causes = List<Cause>(), first = 0
  for at, rule in dish.rules {
    parts = model.written_out(rule, dish)
    for index, part in parts {
      is_named = if is_short {
        is_numbered_in(sentence, at + 1, model.options_of(part, dish)[0])
      } else {
        sentence.contains("{words_for(part)} (rule {at + 1})")
      }

      if is_named { causes.push(:clause(Size(first + index))) }
    }

    first += parts.size
  }

  if not is_short {
    expect causes.size == sentence.count("(rule ")
    for at in groups {
      expect sentence.contains("g{at} says “{dish.groups[at].limits_text()}”")
    }
  }

  causes + groups.map(at => Cause.group(at))
}

fn words_for(rule: Rule) -> Text {
  var items = Set.of(rule.items).map(item => match item {
    :option(option) => "o{option}"
    :any_of(group) => "any g{group}"
  })

  last = items.pop() else panic("a rule has an item")
  list = if items.is_empty() { last } else { "{items.join(", ")} or {last}" }
  "o{rule.subject} {if rule.demand == :none_of { "excludes" } else { "needs" }} {list}"
}

// Whether a long reason has the rule's number, either alone or for this option.
fn is_numbered_in(sentence: Str, number: Int, option: Size) -> Bool {
  rest =
    sentence.cut_text(" {number} (for ").1 else return numbers_in(sentence, "").has(Size(number))
  numbers_in(rest.cut(')').0, "o").has(option)
}

// Returns the options that a heading is about, and what it says of them.
fn read_heading(heading: Str, dish: Dish) -> (List<Size>, Verdict) {
  if heading == "This dish can never be ordered" {
    expect model.valid_orders(dish).is_empty()
    return (List.filled_by(dish.options.size, at => Size(at)), :impossible)
  }

  if heading.cut_text(" can't be left out once ") is (subjects, some(condition)) {
    options = numbers_in(subjects, "o")
    expect options.all(option => dish.parent(option) == numbers_in(condition, "o")[0])
    return (options, :implied)
  }

  if heading.ends_with(" can never be ordered") { return (numbers_in(heading, "o"), :impossible) }
  if heading.ends_with(" in every order") { return (numbers_in(heading, "o"), :unavoidable) }
  expect heading == "Every option can be ordered, and none is forced"
  ([], :free)
}

test "the findings name each marked option once, and all that they say is true" (seed: u32) {
  dish = model.random_dish(seed)
  var said = List.filled(dish.options.size, Verdict.free)
  entries = report(dish, Names.new(dish), analyze(dish, 10_000_000))
  for entry in entries {
    (options, verdict) = read_heading(entry.heading, dish)
    expect entry.verdict == verdict
    expect if verdict == :free { entries.size == 1 } else { entry.details.size > 0 }
    for option in options { expect replace(edit said[option], verdict) == :free }
    for sentence in entry.details {
      orders = model.valid_orders(model.relaxed(dish, causes_in(sentence, dish)))
      expect options.all(
        option => orders.all(order => model.bears_out(order, verdict, dish, option))
      )
    }
  }

  expect said == model.true_verdicts(dish)
}

test "the findings count all that's undecided" (seed: u32, steps: u16) {
  dish = model.random_dish(seed)
  analysis = analyze(dish, steps / 8)
  options = analysis.findings.count(finding => finding.verdict == :undecided)
  groups = analysis.spans.count(span => [span.fewest, span.most].has(:undecided))
  headings = report(dish, Names.new(dish), analysis).map(entry => entry.heading)
  counted = headings.filter(heading => heading.starts_with("Undecided: "))
  expect counted.flat_map(heading => numbers_in(heading, ""))
    == [options, groups].filter(n => n > 0)
  expect counted.is_empty() or not headings.any(heading => heading.starts_with("Every option"))
}
