import ./analysis { Finding }
import ./explain { Explanation }

test "a rule is shown by its most serious blame, and is only suspected if it may be spare" {
  rough = Explanation {
    reasons: [[:clause(0), :group(3)], [:clause(1), :clause(2)]],
    is_complete: false,
    has_spare_clauses: true,
  }

  findings: List<Finding> = [
    Finding { verdict: :impossible, why: Frozen.of(rough) },
    Finding {
      verdict: :implied,
      why: Frozen.of(Explanation { reasons: [[:clause(0), :clause(1)]], is_complete: true }),
    },
  ]

  analysis = Analysis { findings: each(findings, findings.reversed()), spans: [] }
  expect blame_clauses(4, analysis) == [:forbids, :forces, :suspected, :innocent]
}
