// Puts rules and lists into words.
import ./dish { Clause, Rule }
import ./names { Names }

pub fn rule_text(rule: Rule, names: Names) -> Text {
  match rule.wording {
    :usual => usual_wording(rule, names)
    :as_written(text) => text
  }
}

// Words one branch of an "and" or `excludes` list, as if it were a rule of its own.
pub fn branch_text(clause: Clause, names: Names) -> Text {
  "{names.option(clause.subject)} {clause.kind} {names.option(clause.targets[0])}"
}

pub fn usual_wording(rule: Rule, names: Names) -> Text {
  items = Set.of(rule.items).map(item => match item {
    :option(option) => names.option(option)
    :any_of(group) => "any {names.group(group)}"
  })

  list = listed(items, if rule.demand == :one_of { "or" } else { "and" })
  "{names.option(rule.subject)} {rule.demand.kind} {list}"
}

// Returns "a", "a and b" or "a, b and c".
pub fn listed(items: [Text], last_word: Str = "and") -> Text {
  if items.size <= 1 { return items.join("") }
  "{items[..items.size - 1].join(", ")} {last_word} {items[items.size - 1]}"
}
