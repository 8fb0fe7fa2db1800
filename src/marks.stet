// How each verdict is shown, on its option and on the clauses that are to blame for it.
import ./analysis { Analysis, Finding, bears_out, has_no_spare_clause, is_enough }
import ./dish { Dish }
import ./orders { Cause, is_nested, is_within_limits, obeys }
import ./verdict { Verdict }

// From the least serious to the most. These names, and those of the verdicts, are classes in
// style.html.
pub type Blame = innocent | suspected | forces | forbids

pub table caption_of(verdict: Verdict) -> Str {
  :free        => ""
  :impossible  => "impossible"
  :unavoidable => "unavoidable"
  :implied     => "forced here"
  :undecided   => "undecided"
}

table blame_for(verdict: Verdict) -> Blame {
  :impossible              => :forbids
  :unavoidable or :implied => :forces
  :free or :undecided      => :innocent
}

// The highlight that the clauses in a reason call for.
spec fn due(verdict: Verdict, is_firm: Bool) -> Blame {
  match verdict {
    _ if not is_firm => :suspected
    :impossible => :forbids
    :unavoidable | :implied => :forces
    :free | :undecided => :innocent
  }
}

// Whether one of the finding's reasons has the clause, and calls for this highlight.
spec fn calls_for(finding: Finding, clause: Size, blame: Blame) -> Bool {
  why = finding.why else return false
  any index, reason in why.reasons {
    reason.has(:clause(clause)) and due(finding.verdict, why.is_firm(index)) == blame
  }
}

spec fn is_called_for(clause_blames: [Blame], findings: [Finding]) -> Bool {
  every clause, blame in clause_blames {
    blame == :innocent or any finding in findings { calls_for(finding, clause, blame) }
  }
}

// Whether each of the causes that's a clause is highlighted at least as seriously as `least`.
spec fn covers(clause_blames: [Blame], causes: [Cause], least: Blame) -> Bool {
  every cause in causes {
    if cause is :clause(at) {
      at < clause_blames.size and Int(clause_blames[at]) >= Int(least)
    }
  }
}

spec fn shows(clause_blames: [Blame], finding: Finding) -> Bool {
  why = finding.why else return true
  every index, reason in why.reasons {
    covers(clause_blames, reason, due(finding.verdict, why.is_firm(index)))
  }
}

pub spec fn highlights(clause_blames: [Blame], findings: [Finding]) -> Bool {
  is_called_for(clause_blames, findings)
    and every finding in findings { shows(clause_blames, finding) }
}

// Returns how to highlight each clause, which is by the most serious thing that it's blamed for.
pub fn blame_clauses(clause_count: Size, analysis: Analysis) -> List<Blame> {
  claim result.size == clause_count and highlights(result, analysis.findings)

  var clause_blames = List.filled(clause_count, Blame.innocent)
  for option, finding in analysis.findings {
    invariant every done in analysis.findings[..option] { shows(clause_blames, done) }

    why = finding.why else continue
    for index, reason in why.reasons {
      is_rough = why.has_spare_clauses and index == why.reasons.size - 1
      blame = if is_rough { Blame.suspected } else { blame_for(finding.verdict) }
      raise(edit clause_blames, reason, blame)
    }
  }

  clause_blames
}

fn raise(edit clause_blames: List<Blame>, reason: [Cause], blame: Blame) {
  claim clause_blames.size == old clause_blames.size and covers(clause_blames, reason, blame)
  claim every at, now in clause_blames {
    now == (old clause_blames)[at]
      or (now == blame and reason.has(:clause(at)) and Int(now) > Int((old clause_blames)[at]))
  }

  for cause in reason {
    if cause is :clause(at) and Int(blame) > Int(clause_blames[at]) { clause_blames[at] = blame }
  }
}

// How a rule's link is highlighted. It has a branch for each of the rule's targets.
pub data RuleBlame { branches: List<Blame> = [] }

// This is also the highlight of the rule's number.
pub fn RuleBlame.gravest(self) -> Blame {
  @branches.max_by(blame => Int(blame)) else panic("a rule has a branch")
}

// Gives each branch of each rule the highlight of its clause.
pub fn blame_rules(dish: Dish, clause_blames: [Blame]) -> List<RuleBlame> {
  var rule_blames = List.filled(dish.rules.size, RuleBlame {})
  for at, clause in dish.clauses {
    rule_blames[clause.rule].branches.grow_by(clause.targets.size, clause_blames[at])
  }

  rule_blames
}

// The rest of this module says what the highlights mean to someone who reads the diagram.

// Whether the order would be valid if the dish only had the clauses that are highlighted at least
// as seriously as `least`.
spec fn obeys_highlighted(order: [Bool], dish: Dish, clause_blames: [Blame], least: Blame) -> Bool {
  (every group in dish.groups { is_nested(order, group) and is_within_limits(order, group) })
    and every at, clause in dish.clauses {
      if at < clause_blames.size and Int(clause_blames[at]) >= Int(least) { obeys(order, clause) }
    }
}

// Deleting every clause that isn't highlighted would leave the option's mark true. If its reasons
// weren't cut short, or one is firm, the violet clauses could go too, and for a cross so could the
// amber ones.
pub proof fn highlighted_rules_are_enough(
  dish: Dish,
  analysis: Analysis,
  clause_blames: [Blame],
  option: Size,
) {
  require analysis.describes(dish) and highlights(clause_blames, analysis.findings)
  require option < dish.options.size and analysis.findings[option].verdict is not :free | :undecided

  spec finding = analysis.findings[option]
  spec color = if finding.verdict == :impossible { Blame.forbids } else { Blame.forces }
  claim every order: List<Bool> {
    if obeys_highlighted(order, dish, clause_blames, :suspected) {
      bears_out(order, finding.verdict, dish, option)
    }
  }

  claim if finding.why is some(why) and (why.is_complete or why.is_firm(0)) {
    every order: List<Bool> {
      if obeys_highlighted(order, dish, clause_blames, color) {
        bears_out(order, finding.verdict, dish, option)
      }
    }
  }

  // The option's first reason is enough by itself, and all of its clauses are highlighted.
  prove if finding.why is some(why) {
    is_enough(why.reasons[0], finding.verdict, dish, option)
      and covers(clause_blames, why.reasons[0], due(finding.verdict, why.is_firm(0)))
  }
}

// Whether the clause is one of a set that causes the option's mark, and wouldn't without it.
spec fn is_to_blame(clause: Size, finding: Finding, dish: Dish, option: Size) -> Bool {
  why = finding.why else return false
  any reason in why.reasons {
    reason.has(:clause(clause))
      and is_enough(reason, finding.verdict, dish, option)
      and has_no_spare_clause(reason, finding.verdict, dish, option)
  }
}

// Staff are never sent to change a clause that plays no part.
pub proof fn red_and_amber_rules_are_needed(
  dish: Dish,
  analysis: Analysis,
  clause_blames: [Blame],
  clause: Size,
) {
  require analysis.describes(dish)
    and highlights(clause_blames, analysis.findings)
    and clause < clause_blames.size
  claim if clause_blames[clause] == :forbids {
    any option, finding in analysis.findings {
      finding.verdict == :impossible and is_to_blame(clause, finding, dish, option)
    }
  }

  claim if clause_blames[clause] == :forces {
    any option, finding in analysis.findings {
      finding.verdict is :unavoidable | :implied and is_to_blame(clause, finding, dish, option)
    }
  }
}
