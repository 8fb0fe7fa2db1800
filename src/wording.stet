// Puts rules and lists into words.
import ./dish { Rule }
import ./names { Names }

pub fn rule_text(rule: Rule, names: Names) -> Text {
  rule.as_written else usual_wording(rule, names)
}

pub fn usual_wording(rule: Rule, names: Names) -> Text {
  items = Set.of(rule.items).map(item => match item {
    :option(option) => names.option(option)
    :any_of(group) => "any {names.group(group)}"
  })

  list = listed(items, if rule.demand == :one_of { "or" } else { "and" })
  "{names.option(rule.subject)} {rule.demand.kind} {list}"
}

// Returns "a", "a and b" or "a, b and c".
pub fn listed(items: [Text], last_word: Str = "and") -> Text {
  if items.size <= 1 { return items.join("") }
  "{items[..items.size - 1].join(", ")} {last_word} {items[items.size - 1]}"
}
