import ./model
import ./parse { parse }

test "a small dish is settled completely" (seed: u32) {
  dish = model.random_dish(seed)
  analysis = analyze(dish, 10_000_000)
  expect analysis.findings.map(finding => finding.verdict) == model.true_verdicts(dish)
  expect analysis.spans.map(span => (span.fewest, span.most)) == model.true_extremes(dish)
  expect analysis.findings.all(finding => finding.why?.is_complete != false)
}

test "with few steps, an answer is right or undecided" (seed: u32, steps: u16) {
  dish = model.random_dish(seed)
  analysis = analyze(dish, steps)
  expect analysis.findings.all(finding => finding.why?.is_complete != false)
  for option, verdict in model.true_verdicts(dish) {
    expect [verdict, :undecided].has(analysis.findings[option].verdict)
  }

  for group, (fewest, most) in model.true_extremes(dish) {
    expect [fewest, :undecided].has(analysis.spans[group].fewest)
    expect [most, :undecided].has(analysis.spans[group].most)
  }
}

test "a dish that can't be ordered has one explanation for everything" {
  findings = analyze(parse(model.too_few_sauces(3)), 10_000_000).findings
  expect findings.all(finding => finding == findings[0]) and findings[0].verdict == :impossible
}

test "a hard dish is undecided, apart from what's easy to see" {
  dish =
    parse(model.too_few_sauces(9) + "Side: pick any\n Rice\nRice needs s0b0\nRice excludes s0b0")
  findings = analyze(dish, 30_000_000).findings
  expect findings[..90].all(finding => finding == Finding { verdict: :undecided })
  expect findings[90].verdict == :impossible
}
