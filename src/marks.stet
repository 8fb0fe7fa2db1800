// How each verdict is shown, on its option and on the rules that are to blame for it.
import ./analysis { Analysis }
import ./verdict { Verdict }

// From the least serious to the most. These names, and those of the verdicts, are classes in
// style.html.
pub type Blame = innocent | suspected | forces | forbids

pub table caption_of(verdict: Verdict) -> Str {
  :free        => ""
  :impossible  => "impossible"
  :unavoidable => "unavoidable"
  :implied     => "forced here"
  :undecided   => "undecided"
}

table blame_for(verdict: Verdict) -> Blame {
  :impossible              => :forbids
  :unavoidable or :implied => :forces
  :free or :undecided      => :innocent
}

// Returns how to highlight each rule, which is by the most serious thing that it's blamed for.
pub fn blame_rules(rule_count: Size, analysis: Analysis) -> List<Blame> {
  var blames = List.filled(rule_count, Blame.innocent)
  for finding in analysis.findings {
    why = finding.why else continue
    for index, reason in why.reasons {
      is_rough = why.has_spare_rules and index == why.reasons.size - 1
      blame = if is_rough { Blame.suspected } else { blame_for(finding.verdict) }
      for cause in reason {
        if cause is :rule(at) and Int(blame) > Int(blames[at]) { blames[at] = blame }
      }
    }
  }

  blames
}
