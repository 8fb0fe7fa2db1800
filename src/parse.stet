// Reads a dish from its file, whose format README.md describes. lines.stet says what each line is.
//
// Only one mistake is reported, and this module decides which. It's the first refused character, or
// else a mistake in the title, or else the first in the outline, or else the first in a rule.
import unicode
import ./dish { Dish, is_consistent }
import ./invisible
import ./lines { ClassifiedLine, classify, numbered_lines, split_lines }
import ./lists { Splitter }
import ./mistake { Mistake }
import ./names { key_of, tidy }
import ./outline { Outline }
import ./rules { read_rule }

pub fn parse(text: Str) -> Dish {
  claim if succeeds { is_consistent(result) }

  all_lines = split_lines(text)
  check_characters(all_lines)
  numbered = numbered_lines(all_lines)
  lines = classify(numbered)
  var dish = read_outline(read_title(lines), lines)
  add_rules(edit dish, lines)
  dish
}

fn check_characters(lines: [Text]) {
  for index, line in lines {
    for c in line.chars {
      if invisible.is_refused(c) {
        fail Mistake { line: index + 1, problem: :refused_character(c) }
      }
    }
  }
}

// Returns an outline with nothing but the dish's name.
fn read_title(lines: [ClassifiedLine]) -> Outline {
  claim if succeeds { result.is_sound() }

  ClassifiedLine { line, kind } = lines.first()
    else fail Mistake { line: 1, problem: :no_dish_name }
  if kind == :hidden_heading { fail line.mistake(:hidden_heading) }
  Outline.new(dish_name(line.text) else fail line.mistake(:no_dish_name), line.number)
}

// A group's options are counted where it ends. So if a misplaced line ends a group that has too
// few, that mistake comes first. A rule ends no group, even if it's indented.
fn read_outline(take outline: Outline, lines: [ClassifiedLine]) -> Dish {
  proved require outline.is_sound()
  claim if succeeds { is_consistent(result) }

  for at, ClassifiedLine { line, kind } in lines {
    match kind {
      :heading(name, limits) => outline.add(line, name, limits)
      :option(name) => outline.add(line, name, none)
      :rule_tail => {
        outline.close_levels_for(line)
        fail line.mistake(:wrapped_rule)
      }
      :hidden_heading => {
        below = lines[at + 1]
        if below.kind != :indented_rule { outline.close_levels_for(below.line) }
        fail line.mistake(:hidden_heading)
      }
      :comment | :title | :rule | :indented_rule => {}
    }
  }

  outline.finish()
}

// Rules are read last, since one may name an option that's further down.
fn add_rules(edit dish: Dish, lines: [ClassifiedLine]) {
  proved require is_consistent(dish)
  claim if succeeds { is_consistent(dish) }

  splitter = Splitter.new(dish)
  for ClassifiedLine { line, kind } in lines {
    if kind == :indented_rule { fail line.mistake(:indented_rule) }
    if kind != :rule { continue }
    rule = read_rule(line.text, dish, splitter) catch problem { fail line.mistake(problem) }
    dish.add_rule(rule)
  }
}

fn dish_name(title: Str) -> Text? {
  (label, rest) = title.cut(':')
  name = tidy(try rest)
  if key_of(label) == "dish" and not key_of(name).is_empty() { name } else { none }
}

// Whether a file that starts with this text gives a dish's name, whatever mistakes it has. The text
// may stop in the middle of a line. Returns none if it stops too soon to tell.
pub fn names_dish(start: Str) -> Bool? {
  all_lines = split_lines(start)
  lines = numbered_lines(all_lines).filter(line => not line.is_comment)
  title = try lines.first()?.text
  if dish_name(title) is not none { return true }

  may_go_on = lines.size == 1 and "dish:".starts_with(key_of(unicode.words(title).join("")))
  if may_go_on { none } else { false }
}
