// Writes a dish as its file, in any of the ways that README.md allows. It calls none of the code
// that reads dishes or names their options.
import random
import ./dish { Dish, Group }

// The seed chooses the indents, the line endings, the spelling and where the rules stand.
pub fn text_of(dish: Dish, seed: u32) -> Text {
  var rng = random.new(seed), lines = List<Text>()
  add_groups(edit lines, edit rng, dish, none, "")

  var at = 0
  for rule in dish.rules {
    subject = reference(edit rng, dish, rule.subject)
    target = reference(edit rng, dish, dish.targets(rule)[0])
    at = rng.between(at, lines.size)
    lines.insert(at, any_case(edit rng, "{subject} {rule.demand.kind} {target}"))
    at += 1
  }

  lines.insert(0, "{any_case(edit rng, "Dish")}: {dish.name}")
  for ignored in ["", " \t", "# A comment: pick 1", "   # Nobody needs this"] {
    lines.insert(rng.between(0, lines.size), ignored)
  }

  lines.join(one_of(edit rng, ["\n", "\r\n", " \n"]))
}

fn add_groups(edit lines: List<Text>, edit rng: random.Rng, dish: Dish, owner: Size?, indent: Str) {
  for group in dish.groups {
    if group.owner != owner { continue }
    lines.push("{indent}{group.name}: {any_case(edit rng, limits(edit rng, group))}")
    option_indent = deeper(edit rng, indent)
    for option in group.options {
      lines.push(option_indent + dish.options[option].name)
      add_groups(edit lines, edit rng, dish, option, deeper(edit rng, option_indent))
    }
  }
}

fn deeper(edit rng: random.Rng, indent: Str) -> Text {
  indent + one_of(edit rng, [" ", "  ", "    ", "\t"])
}

fn limits(edit rng: random.Rng, group: Group) -> Text {
  is_short = rng.chance(0.7)
  match (group.least, group.most) {
    (0, none) if is_short => "pick any"
    (least, none) => "pick at least {least}"
    (least, some(most)) if least == most and is_short => "pick {most}"
    (0, some(most)) if is_short => "pick up to {most}"
    (least, some(most)) => "pick {least} to {most}"
  }
}

fn reference(edit rng: random.Rng, dish: Dish, option: Size) -> Text {
  if not has_namesake(dish, option) and rng.chance(0.7) { return dish.options[option].name }
  path_to(dish, option).join(one_of(edit rng, [" > ", ">"]))
}

pub fn has_namesake(dish: Dish, option: Size) -> Bool {
  dish.options.count(other => other.name == dish.options[option].name) > 1
}

// Returns the names from a top-level group down to the option.
pub fn path_to(dish: Dish, option: Size) -> List<Text> {
  group = dish.groups[dish.options[option].group]
  steps: List<Text> = [group.name, dish.options[option].name]
  if group.owner is some(owner) { path_to(dish, owner) + steps } else { steps }
}

fn any_case(edit rng: random.Rng, text: Str) -> Text {
  one_of(edit rng, [text, text.upper_ascii(), text.lower_ascii()])
}

fn one_of(edit rng: random.Rng, texts: [Text]) -> Text { texts[rng.below(texts.size)] }
