// These tests read the panels back from a whole diagram, and compare them with its picture.
import random
import ./analysis { analyze }
import ./helpers { example_dish, page_of }
import ./model
import ./writer { random_text }
import ./paint { is_dashed }
import ./parse { parse }
import ./picture { Look, has_filled_arc, links_by_number, look_of, picture_in }
import ./report { report }
import ./svg { Element, Point }

type Row { icon: Element, words: Text }

// A panel with no title goes on from the one before it.
fn rows_under(page: Element, title: Str) -> List<Row> {
  var rows = List<Row>(), current = ""
  for panel in picture.panels_in(page) {
    if not panel.children[0].text.is_empty() { current = panel.children[0].text }
    if current == title { rows.append(rows_of(panel)) }
  }

  rows
}

fn rows_of(panel: Element) -> List<Row> {
  var rows = List<Row>()
  for part in panel.children[1..] {
    if part.name == "g" {
      rows.push(Row { icon: part, words: "" })
      continue
    }

    edit row = rows[rows.size - 1]
    if row.words.is_empty() {
      // An icon is level with the first line of its words.
      expect row.icon
        .all("rect")
        .all(rect => rect.frame().top < part.frame().top < rect.frame().bottom)
      row.words = part.text
    } else {
      row.words += " {part.text}"
    }
  }

  rows
}

fn usual_words(dish: Dish, at: Int) -> Text {
  rule = dish.rules[at]
  word = if rule.demand.kind == :needs { "needs" } else { "excludes" }
  items = Set.of(rule.items).keys().map(item => match item {
    :option(option) => writer.option_label(dish, option)
    :any_of(group) => "any {writer.group_label(dish, group)}"
  })

  last_word = if rule.demand == :one_of { "or" } else { "and" }
  last = items.size - 1
  list = if last == 0 { items[0] } else { "{items[..last].join(", ")} {last_word} {items[last]}" }
  "{writer.option_label(dish, rule.subject)} {word} {list}"
}

fn expect_rules_listed(dish: Dish, page: Element) {
  links = links_by_number(picture_in(page))
  rows = rows_under(page, "Rules")
  expect rows.size == dish.rules.size
  for at in 0..dish.rules.size {
    expect rows[at].words == usual_words(dish, at)
    expect rows[at].icon.words() == "{picture.number_of(links[at])}"
      and look_of(rows[at].icon) == look_of(links[at])
  }
}

test "the example's panels give its findings, its rules and the key" {
  (title, words) = each(
    ("Findings", "Truffle oil can never be ordered"),
    ("Rules", "Butter needs Corn"),
    ("Key", "In every valid order"),
  )

  expect rows_under(page_of(example_dish()), title).any(row => row.words == words)
}

test "each rule is listed in words, with its link's number and highlight" (seed: u32) {
  dish = model.namesake_dish(seed)
  expect_rules_listed(dish, page_of(dish))
}

test "a long list of rules keeps its numbers from one column to the next" {
  var text = "Dish: D\nG: pick any\n"
  for n in 0..30 { text += " o{n}\n" }
  text += " x\n"
  for n in 0..30 { text += "o{n} needs o{(n + 1) % 30}\n" }
  dish = parse(text + "x needs o0\nx excludes o1")
  page = page_of(dish)
  expect picture.panels_in(page).size == 5
  expect_rules_listed(dish, page)
}

test "a list is listed as written just where its usual wording would mislead" {
  text = "Dish: Fries\nSize: pick 1\n Kids\n Large\n  Dip: pick 1\n   Mayo\n"
    + "Seasoning: pick any\n Salt\n Pepper\n Salt and Pepper\n Chili\n Any dip\n"
  (rule, listed) = each(
    ("kids  EXCLUDES\tSalt,Pepper ", "kids EXCLUDES Salt,Pepper"),
    ("Kids excludes Chili or Salt or Pepper", "Kids excludes Chili or Salt or Pepper"),
    ("Chili needs any Large > Dip", "Chili needs any Large > Dip"),
    ("Kids excludes Salt, Pepper, Chili", "Kids excludes Salt, Pepper and Chili"),
    ("Kids needs Salt or Salt", "Kids needs Salt"),
  )

  expect rows_under(page_of(parse(text + rule)), "Rules")[0].words == listed
}

// Returns a dish with no rules, whose names can also be read as lists or rules.
fn confusing_dish(seed: u32) -> Dish {
  var rng = random.new(seed), dish = model.with_rules(model.random_dish(seed), [])
  var options: List<Text> = ["a", "b", "a and b", "a or b", "b, a", "any G", "any H"]
  var groups: List<Text> = ["G", "H", "G or a", "a needs b", "b excludes G", "G: pick 1"]
  rng.shuffle(edit groups)
  for at, group in copy dish.groups {
    dish.groups[at].name = groups.get(at) else group.name
    rng.shuffle(edit options)
    for place, option in group.options { dish.options[option].name = options[place] }
  }

  dish
}

// Returns a list, written in any way. It may well be refused.
fn any_list_rule(dish: Dish, edit rng: random.Rng) -> Text {
  var options = List<Text>(), groups = List<Text>()
  for at, option in dish.options {
    path = writer.path_to(dish, at)
    options += [option.name, path.join(">")]
    groups += ["any {path[path.size - 2]}", "ANY {path[..path.size - 1].join(" > ")}"]
  }

  more = rng.below(3)
  var text = random_text(edit rng, options) + random_text(edit rng, [" needs ", "\tExcludes "])
  text += random_text(edit rng, if more == 0 { groups } else { options })
  for _ in 0..more {
    text += random_text(edit rng, [",", ",  ", " and ", ", and ", " or ", ", or "])
    text += random_text(edit rng, options + options + groups)
  }

  text
}

type Meaning { subject: Size, is_exclusion: Bool, is_choice: Bool, options: List<Size> }

// Returns what the rule means in the dish's file, or none if it's refused there.
fn meaning_of(rule_line: Str, file: Str) -> Meaning? {
  dish = parse("{file}\n{rule_line}") catch _ { return none }
  rule = try dish.rules.first()
  options = model.options_of(rule, dish).sorted()
  Meaning {
    subject: rule.subject,
    is_exclusion: rule.demand == :none_of,
    is_choice: rule.demand == :one_of and options.size > 1,
    options,
  }
}

test "each list means the same when it's copied back, and is as written only if need be" (
  seed: u32,
) {
  var rng = random.new(seed)
  bare = confusing_dish(seed)
  file = writer.text_of(bare, seed)
  written = List
    .filled_by(40, _ => any_list_rule(bare, edit rng))
    .filter(line => meaning_of(line, file) is not none)
  dish = parse("{file}\n{written.join("\n")}")
  rows = rows_under(page_of(dish, steps: 0), "Rules")
  for at, line in written {
    meaning = meaning_of(line, file)
    expect meaning_of(rows[at].words, file) == meaning

    usual = usual_words(dish, at)
    expect rows[at].words
      == if meaning_of(usual, file) == meaning { usual } else { line.words().list().join(" ") }
  }
}

test "the findings are all shown, each beside its own mark" (seed: u32, is_hurried: Bool) {
  dish = model.wordy_dish(seed)
  steps: Size = if is_hurried { 20_000 } else { 10_000_000 }
  var expected = List<(Look?, Text)>()
  for entry in report(dish, Names.new(dish), analyze(dish, steps)) {
    expected.push((picture.mark_for(entry.verdict).1, entry.heading))
    for detail in entry.details { expected.push((none, detail)) }
  }

  shown: List<(Look?, Text)> = rows_under(page_of(dish, steps), "Findings")
    .map(row => (if row.icon.children.is_empty() { none } else { look_of(row.icon) }, row.words))
  expect shown == expected
}

fn icon_for(key: [Row], meaning: Str) -> Element {
  key.first_where(row => row.words == meaning)?.icon else panic("the key says {meaning}")
}

test "each icon in the key looks like what it stands for" {
  page = page_of(example_dish())
  key = rows_under(page, "Key")
  for (meaning, look) in [
    ("In no valid order", picture.mark_for(:impossible).1),
    ("In every valid order", picture.mark_for(:unavoidable).1),
    ("Forced once the option above is picked", picture.mark_for(:implied).1),
    ("Undecided at the search limit", picture.mark_for(:undecided).1),
    ("Rule that makes an option impossible", Look { outline: :red, fill: :red }),
    ("Rule that forces an option", Look { outline: :amber, fill: :amber }),
    ("Rule that may be to blame (undecided)", Look { outline: :violet, is_dashed: true }),
    ("Real picks, narrower than written", Look { outline: :amber }),
  ] {
    expect look_of(icon_for(key, meaning)) == look
  }

  expect not has_filled_arc(icon_for(key, "Group that allows one pick at most"))
  expect has_filled_arc(icon_for(key, "Group that may allow several"))

  needs = icon_for(key, "Needs the option that it points to")
  excludes = icon_for(key, "Can't be ordered together")
  expect not is_dashed(needs.one("wire")) and ends_of(needs) == [:arrowhead]
  expect is_dashed(excludes.one("wire")) and ends_of(excludes) == [:bar, :bar]
}

test "the key explains \"or\" just when a link has it" (seed: u32) {
  page = page_of(model.random_dish(seed))
  rows = rows_under(page, "Key").filter(row => row.icon.words() == "or")
  expect rows.size == if links_by_number(picture_in(page)).any(picture.says_or) { 1 } else { 0 }
  expect rows.all(row => row.words.starts_with("Needs at least one of"))
}

test "the key explains the circle just when a link has one" (seed: u32) {
  page = page_of(model.random_dish(seed))
  has_circle = links_by_number(picture_in(page)).any(link => picture.ends_of(link).has(:circle))
  rows = rows_under(page, "Key").filter(row => row.words.contains("circle"))
  expect rows.size == if has_circle { 1 } else { 0 }
  expect rows.all(row => is_dashed(row.icon.one("wire")) and ends_of(row.icon) == [:circle, :bar])
}

fn ends_of(icon: Element) -> List<picture.End> {
  wire = icon.one("wire").frame()
  beyond = Point { x: wire.right + 20.0, y: wire.top }
  icon.one("end").strokes.map(corners => picture.end_shape(corners, beyond))
}
