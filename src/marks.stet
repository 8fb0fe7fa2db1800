// How each verdict is shown, on its option and on the rules that are to blame for it.
import ./analysis { Analysis }
import ./verdict { Verdict }

// The names of these cases, and of the verdicts, are classes in style.html.
pub type Blame = innocent | forces | forbids

pub table caption_of(verdict: Verdict) -> Str {
  :free        => ""
  :impossible  => "impossible"
  :unavoidable => "unavoidable"
  :implied     => "forced here"
  :undecided   => "undecided"
}

pub table blame_for(verdict: Verdict) -> Blame {
  :impossible              => :forbids
  :unavoidable or :implied => :forces
  :free or :undecided      => :innocent
}

// Returns how to highlight each rule. One that both forbids and forces is shown as forbidding.
pub fn blame_rules(rule_count: Size, analysis: Analysis) -> List<Blame> {
  var blames = List.filled(rule_count, Blame.innocent)
  for finding in analysis.findings {
    why = finding.why else continue
    for reason in why.reasons {
      for cause in reason {
        if cause is :rule(at) and blames[at] != :forbids { blames[at] = blame_for(finding.verdict) }
      }
    }
  }

  blames
}
