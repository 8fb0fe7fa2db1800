import ./model
import ./parse { parse }

test "a small dish is settled completely" (seed: u32) {
  dish = model.random_dish(seed)
  analysis = analyze(dish, 10_000_000)
  expect analysis.findings.map(finding => finding.verdict) == model.true_verdicts(dish)
  expect analysis.spans.map(span => (span.fewest, span.most)) == model.true_extremes(dish)
  expect analysis.findings.all(finding => finding.why?.is_complete != false)
}

test "with few steps, an answer is right or undecided" (seed: u32, steps: u16) {
  dish = model.random_dish(seed)
  analysis = analyze(dish, steps)
  expect analysis.findings.all(finding => finding.why?.is_complete != false)
  for option, verdict in model.true_verdicts(dish) {
    expect [verdict, :undecided].has(analysis.findings[option].verdict)
  }

  for group, (fewest, most) in model.true_extremes(dish) {
    expect [fewest, :undecided].has(analysis.spans[group].fewest)
    expect [most, :undecided].has(analysis.spans[group].most)
  }
}

test "a dish that can't be ordered has one explanation for everything" {
  findings = analyze(parse(model.too_few_sauces(3)), 10_000_000).findings
  expect findings.all(finding => finding == findings[0]) and findings[0].verdict == :impossible
}

test "a hard dish is undecided, apart from what's easy to see" {
  dish =
    parse(model.too_few_sauces(9) + "Side: pick any\n Rice\nRice needs s0b0\nRice excludes s0b0")
  findings = analyze(dish, 30_000_000).findings
  expect findings[..90].all(finding => finding == Finding { verdict: :undecided })
  expect findings[90].verdict == :impossible
}

// "None" links all of the pairs, so the most picks take steps that are exponential in their number.
fn paired_toppings(pairs: Int) -> Text {
  var text = "Toppings: pick any\n None\n"
  for n in 0..pairs { text += " a{n}\n b{n}\n" }
  for n in 0..pairs {
    text += "a{n} excludes b{n}\nNone excludes a{n}\nNone excludes b{n}\n"
  }

  text
}

test "a group that's settled at the end of a dish is settled at its start too" {
  sides = "Side: pick 1\n Rice\n Soup\nDrink: pick 1\n Tea\n Beer\nSize: pick 1\n Half\n Full\n"
  (before, after, toppings) = each((sides, "", 3), ("", sides, 0))
  dish = parse("Dish: D\n{before}{paired_toppings(14)}{after}")
  expect analyze(dish, 10_000_000).spans[toppings].most == :exactly(14)
}

// Each bowl needs one of its own two sauces, which makes the fewest sauces hard to find.
fn paired_sauces(bowls: Int) -> Text {
  var text = "Sauces: pick any\n"
  for n in 0..bowls { text += " a{n}\n b{n}\n" }
  for n in 0..bowls {
    text += "Bowl {n}: pick 1\n x{n}\n y{n}\nx{n} needs a{n}\ny{n} needs b{n}\n"
  }

  text
}

// The platter needs more sauces than the dish allows, which makes it hard to test.
fn greedy_platter(bowls: Int) -> Text {
  var text = "Extra: pick any\n Platter\n  Picks: pick {bowls}\n"
  for n in 0..2 * bowls { text += "   x{n}\n" }
  for n in 0..2 * bowls { text += "x{n} needs s{n}\n" }
  text += "Sauces: pick up to {bowls - 1}\n"
  for n in 0..2 * bowls { text += " s{n}\n" }
  text
}

// Puts the part among 40 groups whose one option is plainly unavoidable.
fn among_easy_groups(part: Str, place: Size) -> Dish {
  var parts = List<Text>.filled_by(40, n => "Easy {n}: pick 1\n e{n}\n")
  parts.insert(place, part)
  parse("Dish: D\n{parts.join("")}")
}

const plenty = 1_000_000_000

test "twice the steps that a dish takes in all are enough, wherever its hard part stands" {
  hard_part = each(paired_toppings(11), paired_sauces(8), greedy_platter(5))
  dish = among_easy_groups(hard_part, each(0, 20, 40))
  var searcher = Searcher.new(dish.options.size, plenty)
  verdicts = List.filled_by(dish.options.size, option => judge(edit searcher, dish, option))
  spans = dish.groups.map(group => Span {
    fewest: fewest_picks(edit searcher, dish, group),
    most: most_picks(edit searcher, dish, group),
  })

  analysis = analyze(dish, 2 * (plenty - searcher.steps_left))
  expect analysis.findings.map(finding => finding.verdict) == verdicts
  expect analysis.spans == spans
}

test "twice the steps that the reasons take in all are enough, wherever a long one stands" {
  var chain = "Chain: pick any\n"
  for n in 0..=30 { chain += " c{n}\n" }
  chain += "c0 excludes c30\n"
  for n in 1..=30 { chain += "c{n - 1} needs c{n}\n" }
  dish = among_easy_groups(chain, each(0, 20, 40))
  verdicts = analyze(dish, plenty).findings.map(finding => finding.verdict)

  var searcher = Searcher.new(dish.options.size, plenty)
  findings = explain_verdicts(edit searcher, dish, verdicts)
  searcher.refill(2 * (plenty - searcher.steps_left))
  expect explain_verdicts(edit searcher, dish, verdicts) == findings
  expect findings.all(finding => finding.why?.is_complete != false)
}
