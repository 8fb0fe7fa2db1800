// Puts the findings into words.
import ./analysis { Analysis, Finding }
import ./dish { Clause, Dish }
import ./names { Names }
import ./orders { Cause }
import ./verdict { Verdict }
import ./wording { branch_text, listed, rule_text }

pub data Entry { verdict: Verdict, heading: Text, details: List<Text> = [] }

// A reason with more causes than this gives its rules by number alone.
const max_spelled_out = 8

// Gives a rule that's blamed whole, or else one branch, with the rule's number.
fn clause_text(clause: Clause, dish: Dish, names: Names) -> Text {
  rule = dish.rules[clause.rule]
  blamed = if rule.demand == :one_of { rule_text(rule, names) } else { branch_text(clause, names) }
  "{blamed} (rule {clause.rule + 1})"
}

// Returns the most serious entries first. Options that have the same explanation share an entry.
pub fn report(dish: Dish, names: Names, analysis: Analysis) -> List<Entry> {
  var entries = List<Entry>()
  for verdict in [Verdict.impossible, Verdict.unavoidable, Verdict.implied] {
    var alike = Map<(Finding, Size?), List<Size>>()
    for option, finding in analysis.findings {
      if finding.verdict != verdict { continue }
      parent = if verdict == :implied { dish.parent(option) } else { none }
      alike.get_or_insert((finding, parent), []).push(option)
    }

    for (finding, _), options in alike {
      heading = if options.size == dish.options.size and has_no_order(analysis) {
        "This dish can never be ordered"
      } else {
        verdict_text(verdict, options, dish, names)
      }

      entries.push(Entry { verdict, heading, details: explanation_text(finding, dish, names) })
    }
  }

  if undecided_entry(analysis) is some(entry) { entries.push(entry) }
  if entries.is_empty() {
    entries.push(Entry {
      verdict: :free,
      heading: "Every option can be ordered, and none is forced",
    })
  }

  entries
}

// Says that the options have this mark. If it's `implied`, they're all nested in the same option.
pub fn verdict_text(verdict: Verdict, options: [Size], dish: Dish, names: Names) -> Text {
  subjects = listed(options.map(option => names.option(option)))
  is_or_are = if options.size == 1 { "is" } else { "are" }
  match verdict {
    :impossible => "{subjects} can never be ordered"
    :unavoidable => "{subjects} {is_or_are} in every order"
    :implied => {
      parent = dish.parent(options[0]) else panic("only a nested option is implied")
      "{subjects} can't be left out once {names.option(parent)} is picked"
    }
    :undecided => "{subjects} {is_or_are} undecided"
    :free => panic("a free option has no mark")
  }
}

// The first group is never nested, so any valid order would offer it.
fn has_no_order(analysis: Analysis) -> Bool { analysis.spans[0].fewest == :never_offered }

fn undecided_entry(analysis: Analysis) -> Entry? {
  options = analysis.findings.count(finding => finding.verdict == :undecided)
  groups = analysis.spans.count(span => span.fewest == :undecided or span.most == :undecided)
  var parts = List<Text>()
  if options > 0 { parts.push(options.with_noun("option", "options")) }
  if groups > 0 {
    parts.push("the picks of {groups.with_noun("group", "groups")}")
  }

  if parts.is_empty() { return none }

  Entry {
    verdict: :undecided,
    heading: "Undecided: {listed(parts)}",
    details: ["The search limit was reached. A higher --limit may settle more."],
  }
}

fn explanation_text(finding: Finding, dish: Dish, names: Names) -> List<Text> {
  why = finding.why else return []
  var sentences = List<Text>()
  for at, reason in why.reasons {
    opening = if at == 0 { "Because" } else { "Also because" }
    sentences.push("{opening} {reason_text(reason, dish, names)}.")
  }

  if not why.is_complete {
    sentences.push(
      "The search limit was reached, so some of this may not be needed, and there may be other reasons."
    )
  }

  sentences
}

fn reason_text(reason: [Cause], dish: Dish, names: Names) -> Text {
  if reason.size <= max_spelled_out {
    return listed(reason.map(cause => match cause {
      :clause(at) => clause_text(dish.clauses[at], dish, names)
      :group(at) => "{names.group(at)} says “{dish.groups[at].limits_text()}”"
    }))
  }

  var clauses = List<Clause>(), groups = List<Text>(), parts = List<Text>()
  for cause in reason {
    match cause {
      :clause(at) => clauses.push(dish.clauses[at])
      :group(at) => groups.push(names.group(at))
    }
  }

  rules = clauses.chunks_by(clause => clause.rule).map(blamed => number_text(blamed, dish, names))
  if not rules.is_empty() {
    parts.push("{if rules.size == 1 { "rule" } else { "rules" }} {listed(rules)}")
  }

  if not groups.is_empty() { parts.push("the limits of {listed(groups)}") }
  "of {parts.join(", with ")}"
}

// Gives the number of these clauses' rule, with their options unless the whole rule is blamed.
fn number_text(clauses: [Clause], dish: Dish, names: Names) -> Text {
  rule = clauses[0].rule
  blamed = clauses.flat_map(clause => clause.targets)
  if blamed.size == dish.targets(dish.rules[rule]).size { return "{rule + 1}" }
  "{rule + 1} (for {listed(blamed.map(option => names.option(option)))})"
}
