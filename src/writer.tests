// Writes a dish as its file, in any of the ways that README.md allows. It calls none of the code
// that reads dishes or names their options.
import random
import ./dish { Dish, Group, Rule }

// The seed chooses the indents, the line endings, the spelling and where the rules stand.
pub fn text_of(dish: Dish, seed: u32) -> Text {
  var rng = random.new(seed), lines = List<Text>()
  add_groups(edit lines, edit rng, dish, none, "")

  var at = 0
  for rule in dish.rules {
    subject = reference(edit rng, dish, rule.subject)
    items = list_of(edit rng, dish, rule)
    at = top_level_place(edit rng, lines, at)
    lines.insert(at, any_case(edit rng, "{subject} {rule.demand.kind} {items}"))
    at += 1
  }

  // With an indented line below it, this comment would be refused as a hidden heading.
  lines.insert(top_level_place(edit rng, lines, 0), "# A comment: pick 1")
  lines.insert(0, "{any_case(edit rng, "Dish")}: {dish.name}")
  for ignored in ["", " \t", "# A comment: pick one", "   # Nobody needs this"] {
    lines.insert(rng.between(0, lines.size), ignored)
  }

  lines.join(random_text(edit rng, ["\n", "\r\n", " \n"]))
}

pub fn lines_of(dish: Dish, style: u32) -> List<Text> {
  text_of(dish, style).lines().map(line => copy line)
}

// Returns a place for a new line, from `first` on, that's before, between or after top-level
// groups.
pub fn top_level_place(edit rng: random.Rng, lines: [Text], first: Int) -> Int {
  var at = rng.between(first, lines.size)
  while lines[at..].first_where(line => not is_ignored(line))?.get(0) is some(' ' | '\t') {
    at += 1
  }

  at
}

// Whether this is one of the blank lines and comments that `text_of` writes.
fn is_ignored(line: Str) -> Bool { line.is_blank() or line.trim().starts_with("# ") }

fn add_groups(edit lines: List<Text>, edit rng: random.Rng, dish: Dish, owner: Size?, indent: Str) {
  for group in dish.groups {
    if group.owner != owner { continue }
    lines.push("{indent}{group.name}: {any_case(edit rng, limits(edit rng, group))}")
    option_indent = deeper(edit rng, indent)
    for option in group.options {
      lines.push(option_indent + dish.options[option].name)
      add_groups(edit lines, edit rng, dish, option, deeper(edit rng, option_indent))
    }
  }
}

fn deeper(edit rng: random.Rng, indent: Str) -> Text {
  indent + random_text(edit rng, [" ", "  ", "    ", "\t"])
}

fn limits(edit rng: random.Rng, group: Group) -> Text {
  is_short = rng.chance(0.7)
  match (group.least, group.most) {
    (0, none) if is_short => "pick any"
    (least, none) => "pick at least {least}"
    (least, some(most)) if least == most and is_short => "pick {most}"
    (0, some(most)) if is_short => "pick up to {most}"
    (least, some(most)) => "pick {least} to {most}"
  }
}

fn list_of(edit rng: random.Rng, dish: Dish, rule: Rule) -> Text {
  with_word: List<Text> = match rule.demand {
    :all_of => [" and ", ", and "]
    :one_of => [" or ", ", or "]
    :none_of => [" and ", ", and ", " or ", ",or ", ", "]
  }

  // At least one separator has to have the word.
  var separators = List.filled_by(
    rule.items.size - 1,
    at => random_text(edit rng, if at == 0 { with_word } else { with_word + [", ", ",", " , "] }),
  )
  rng.shuffle(edit separators)
  var text = ""
  for at, item in rule.items {
    if at > 0 { text += separators[at - 1] }
    text += match item {
      :option(option) => reference(edit rng, dish, option)
      :any_of(group) if rng.chance(0.7) => "any {group_label(dish, group)}"
      :any_of(group) => "any {path_to_group(dish, group).join(">")}"
    }
  }

  text
}

pub fn group_label(dish: Dish, group: Size) -> Text {
  name = dish.groups[group].name
  if dish.groups.count(other => other.name == name) == 1 { return name }
  path_to_group(dish, group).join(" > ")
}

fn reference(edit rng: random.Rng, dish: Dish, option: Size) -> Text {
  if not has_namesake(dish, option) and rng.chance(0.7) { return dish.options[option].name }
  path_to(dish, option).join(random_text(edit rng, [" > ", ">"]))
}

pub fn option_label(dish: Dish, option: Size) -> Text {
  if not has_namesake(dish, option) { return dish.options[option].name }
  path_to(dish, option).join(" > ")
}

fn has_namesake(dish: Dish, option: Size) -> Bool {
  dish.options.count(other => other.name == dish.options[option].name) > 1
}

// Returns the names from a top-level group down to the option.
pub fn path_to(dish: Dish, option: Size) -> List<Text> {
  path_to_group(dish, dish.options[option].group) + [dish.options[option].name]
}

fn path_to_group(dish: Dish, at: Size) -> List<Text> {
  group = dish.groups[at]
  steps: List<Text> = [group.name]
  if group.owner is some(owner) { path_to(dish, owner) + steps } else { steps }
}

fn any_case(edit rng: random.Rng, text: Str) -> Text {
  random_text(edit rng, [text, text.upper_ascii(), text.lower_ascii()])
}

pub fn random_text(edit rng: random.Rng, texts: [Str]) -> Text { texts[rng.below(texts.size)] }
