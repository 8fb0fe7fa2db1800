// Tests a whole dish, and shares the search's steps among its options and groups.
import ./dish { Dish, is_consistent }
import ./explain { Explanation, explain }
import ./extremes { Extreme, fewest_picks, is_fewest, is_most, most_picks }
import ./limit { Limit, has }
import ./orders {
  Cause, find_order, including, is_offered, is_part_of, is_valid, is_valid_under, is_valid_without,
  offering, without,
}
import ./search { Searcher }
import ./verdict { Verdict, is_true_of, judge }

// `why` is none if the option is free or undecided. If the dish can't be ordered, all of its
// options share one, which may name every clause.
pub data Finding { verdict: Verdict, why: Frozen<Explanation>? = none }

pub data Span { fewest: Extreme, most: Extreme }

// There's a finding for each option, and a span for each group.
pub data Analysis { findings: List<Finding>, spans: List<Span> }

// Whether the order is as the verdict says that every valid one is.
pub spec fn bears_out(order: [Bool], verdict: Verdict, dish: Dish, option: Size) -> Bool {
  if option >= dish.options.size or dish.options[option].group >= dish.groups.size { return false }
  match verdict {
    :impossible => not has(order, option)
    :unavoidable => has(order, option)
    :implied => has(order, option) or not is_offered(order, dish.groups[dish.options[option].group])
    :free | :undecided => false
  }
}

// Whether the verdict would still stand if these were the dish's only clauses and limits.
pub spec fn is_enough(causes: [Cause], verdict: Verdict, dish: Dish, option: Size) -> Bool {
  if option >= dish.options.size or dish.options[option].group >= dish.groups.size { return false }
  (every cause in causes { is_part_of(cause, dish) }) and every order: List<Bool> {
    if is_valid_under(order, dish, causes) { bears_out(order, verdict, dish, option) }
  }
}

// Whether dropping any one of the reason's clauses would let an order escape the verdict. If the
// dish can't be ordered at all, that's the problem to explain, so any order counts.
pub spec fn has_no_spare_clause(
  reason: [Cause],
  verdict: Verdict,
  dish: Dish,
  option: Size,
) -> Bool {
  every cause in reason {
    if cause is :clause(_) {
      any order: List<Bool> {
        is_valid_without(order, dish, reason, cause)
          and (not bears_out(order, verdict, dish, option) or cannot_be_ordered(dish))
      }
    }
  }
}

pub spec fn cannot_be_ordered(dish: Dish) -> Bool {
  every order: List<Bool> { not is_valid(order, dish) }
}

pub spec fn is_explained(finding: Finding, dish: Dish, option: Size) -> Bool {
  why = finding.why else return finding.verdict is :free | :undecided
  why.reasons.size > 0
    and not (why.is_complete and why.has_spare_clauses)
    and every index, reason in why.reasons {
      is_enough(reason, finding.verdict, dish, option)
        and if why.is_firm(index) { has_no_spare_clause(reason, finding.verdict, dish, option) }
    }
}

pub spec fn Analysis.describes(self, dish: Dish) -> Bool {
  @findings.size == dish.options.size
    and @spans.size == dish.groups.size
    and (every option, finding in @findings {
      is_true_of(finding.verdict, dish, option) and is_explained(finding, dish, option)
    })
    and every at, span in @spans {
      is_fewest(span.fewest, dish, dish.groups[at]) and is_most(span.most, dish, dish.groups[at])
    }
}

pub fn analyze(dish: Dish, steps: Size) -> Analysis {
  proved require is_consistent(dish)
  claim result.describes(dish)

  // The first order is built from nothing, and so gets a large share. Later ones are repairs of it.
  var searcher = Searcher.new(dish.options.size, steps)
  if searcher.with_share(3, share => find_order(edit share, dish, [])) is :no_order {
    searcher.refill(explaining_steps(steps))
    why = Frozen.of(explain(edit searcher, dish, []))
    return Analysis {
      findings: List.filled(dish.options.size, Finding { verdict: :impossible, why }),
      spans: List.filled(dish.groups.size, Span { fewest: :never_offered, most: :never_offered }),
    }
  }

  var answers = Answers {
    verdicts: List.filled(dish.options.size, Verdict.undecided),
    spans: List.filled(dish.groups.size, Span { fewest: :undecided, most: :undecided }),
  }

  // Easy jobs leave most of their shares, so those that gave up try again with what's left.
  loop {
    undecided = answers.count_undecided()
    answers.decide_more(edit searcher, dish)
    if answers.count_undecided() == undecided { break }
  }

  searcher.refill(explaining_steps(steps))
  Analysis {
    findings: explain_verdicts(edit searcher, dish, answers.verdicts),
    spans: answers.spans,
  }
}

type Answers { verdicts: List<Verdict>, spans: List<Span> }

spec fn Answers.are_true_of(self, dish: Dish) -> Bool {
  @verdicts.size == dish.options.size
    and @spans.size == dish.groups.size
    and (every option, verdict in @verdicts { is_true_of(verdict, dish, option) })
    and every at, span in @spans {
      is_fewest(span.fewest, dish, dish.groups[at]) and is_most(span.most, dish, dish.groups[at])
    }
}

fn Answers.count_undecided(self) -> Int {
  @verdicts.count(verdict => verdict == :undecided)
    + @spans.count(span => span.fewest == :undecided)
    + @spans.count(span => span.most == :undecided)
}

// Tries once for each answer that's undecided, with an equal share of the steps that are left.
fn Answers.decide_more(edit self, edit searcher: Searcher, dish: Dish) {
  proved require @are_true_of(dish)
  claim @are_true_of(dish)

  var jobs_left = @count_undecided()
  for option in 0..dish.options.size {
    if @verdicts[option] != :undecided { continue }
    @verdicts[option] = searcher.with_share(jobs_left, share => judge(edit share, dish, option))
    jobs_left -= 1
  }

  for at, group in dish.groups {
    edit span = @spans[at]
    if span.fewest == :undecided {
      span.fewest = searcher.with_share(jobs_left, share => fewest_picks(edit share, dish, group))
      jobs_left -= 1
    }

    if span.most == :undecided {
      span.most = searcher.with_share(jobs_left, share => most_picks(edit share, dish, group))
      jobs_left -= 1
    }
  }
}

// A verdict takes far more steps to explain than to reach, so explanations have steps of their own,
// and enough for a modest dish however low the limit is.
fn explaining_steps(steps: Size) -> Int { max(steps, 100_000_000) }

fn explain_verdicts(edit searcher: Searcher, dish: Dish, verdicts: [Verdict]) -> List<Finding> {
  proved require every option, verdict in verdicts { is_true_of(verdict, dish, option) }
  claim result.size == verdicts.size
  claim every option, finding in result {
    finding.verdict == verdicts[option] and is_explained(finding, dish, option)
  }

  var findings = List<Finding>()
  var jobs_left: Int = verdicts.count(verdict => verdict is not :free | :undecided)
  for option, verdict in verdicts {
    if verdict is :free | :undecided {
      findings.push(Finding { verdict })
      continue
    }

    findings.push(
      searcher.with_share(jobs_left, share => explain_verdict(edit share, dish, option, verdict))
    )
    jobs_left -= 1
  }

  // Those that were cut short try again with what the others left.
  loop {
    cut_short = findings.count(finding => finding.is_cut_short())
    jobs_left = cut_short
    for option, verdict in verdicts {
      if verdict is :free | :undecided or not findings[option].is_cut_short() { continue }
      again =
        searcher.with_share(jobs_left, share => explain_verdict(edit share, dish, option, verdict))
      if not again.is_cut_short() { findings[option] = again }
      jobs_left -= 1
    }

    if findings.count(finding => finding.is_cut_short()) == cut_short { return findings }
  }
}

fn Finding.is_cut_short(self) -> Bool { @why?.is_complete == false }

fn explain_verdict(edit searcher: Searcher, dish: Dish, option: Size, verdict: Verdict) -> Finding {
  proved require is_true_of(verdict, dish, option) and verdict is not :free | :undecided
  claim result.verdict == verdict and is_explained(result, dish, option)

  question: List<Limit> = match verdict {
    :impossible => [including(option)]
    :unavoidable => [without(option)]
    :implied => [offering(dish.groups[dish.options[option].group]), without(option)]
    :free | :undecided => panic("only a mark has reasons")
  }

  why = explain(edit searcher, dish, question)
  prove every index, reason in why.reasons {
    if why.is_firm(index) { has_no_spare_clause(reason, verdict, dish, option) }
  }

  Finding { verdict, why: Frozen.of(why) }
}
