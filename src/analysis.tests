import ./model
import ./parse { parse }

test "a small dish is settled completely" (seed: u32) {
  dish = model.random_dish(seed)
  analysis = analyze(dish, 10_000_000)
  expect analysis.findings.map(finding => finding.verdict) == model.true_verdicts(dish)
  expect analysis.spans.map(span => (span.fewest, span.most)) == model.true_extremes(dish)
  expect analysis.findings.all(finding => finding.why?.is_complete != false)
}

test "with few steps, an answer is right or undecided" (seed: u32, steps: u16) {
  dish = model.random_dish(seed)
  analysis = analyze(dish, steps)
  expect analysis.findings.all(finding => finding.why?.is_complete != false)
  for option, verdict in model.true_verdicts(dish) {
    expect [verdict, :undecided].has(analysis.findings[option].verdict)
  }

  for group, (fewest, most) in model.true_extremes(dish) {
    expect [fewest, :undecided].has(analysis.spans[group].fewest)
    expect [most, :undecided].has(analysis.spans[group].most)
  }
}

test "a dish that can't be ordered has one explanation for everything" {
  findings = analyze(parse(model.too_few_sauces(3)), 10_000_000).findings
  expect findings.all(finding => finding == findings[0]) and findings[0].verdict == :impossible
}

test "a hard dish is undecided, apart from what's easy to see" {
  dish =
    parse(model.too_few_sauces(9) + "Side: pick any\n Rice\nRice needs s0b0\nRice excludes s0b0")
  findings = analyze(dish, 30_000_000).findings
  expect findings[..90].all(finding => finding == Finding { verdict: :undecided })
  expect findings[90].verdict == :impossible
}

// "None" links all of the pairs, so the most picks take steps that are exponential in their number.
fn paired_toppings(pairs: Int) -> Text {
  var text = "Toppings: pick any\n None\n"
  for n in 0..pairs {
    text += " a{n}\n b{n}\na{n} excludes b{n}\nNone excludes a{n}\nNone excludes b{n}\n"
  }

  text
}

test "a group that's settled at the end of a dish is settled at its start too" {
  sides = "Side: pick 1\n Rice\n Soup\nDrink: pick 1\n Tea\n Beer\nSize: pick 1\n Half\n Full\n"
  (before, after, toppings) = each((sides, "", 3), ("", sides, 0))
  dish = parse("Dish: D\n{before}{paired_toppings(14)}{after}")
  expect analyze(dish, 10_000_000).spans[toppings].most == :exactly(14)
}
