import ./analysis { Finding }
import ./explain { Explanation }

test "a rule is shown by its most serious blame, and is only suspected if it may be spare" {
  rough = Explanation {
    reasons: [[:rule(0), :group(3)], [:rule(1), :rule(2)]],
    is_complete: false,
    has_spare_rules: true,
  }

  findings: List<Finding> = [
    Finding { verdict: :impossible, why: Frozen.of(rough) },
    Finding {
      verdict: :implied,
      why: Frozen.of(Explanation { reasons: [[:rule(0), :rule(1)]], is_complete: true }),
    },
  ]

  analysis = Analysis { findings: each(findings, findings.reversed()), spans: [] }
  expect blame_rules(4, analysis) == [:forbids, :forces, :suspected, :innocent]
}
