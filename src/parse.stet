// Reads a dish from an indented outline. README.md describes the format.
import unicode
import ./dish { Dish, is_consistent }
import ./invisible
import ./lines { is_indented, numbered_lines, sort_lines, split_lines }
import ./lists { Splitter }
import ./mistake { Mistake, Problem }
import ./names { key_of, tidy }
import ./outline { Outline }
import ./rules { read_rule }

pub fn parse(text: Str) -> Dish {
  claim if succeeds { is_consistent(result) }

  all_lines = split_lines(text)
  check_characters(all_lines)
  lines = numbered_lines(all_lines)
  title = lines.first() else fail Mistake { line: 1, problem: :no_dish_name }
  title.check_place()
  name = dish_name(title.content) else fail Mistake { line: title.number, problem: :no_dish_name }
  var outline = Outline.new(name, title.number)
  (outline_lines, rule_lines) = sort_lines(lines[1..])
  for line in outline_lines {
    outline.add(line) catch Problem(problem) { fail Mistake { line: line.number, problem } }
  }

  // Rules are read last, since one may name an option that's further down.
  var dish = outline.finish()
  splitter = Splitter.new(dish)
  for line in rule_lines {
    if is_indented(line.content) { fail Mistake { line: line.number, problem: :indented_rule } }
    rule = read_rule(line.content, dish, splitter) catch problem {
      fail Mistake { line: line.number, problem }
    }

    dish.add_rule(rule)
  }

  dish
}

// Whether a file that starts with this text gives a dish's name, whatever mistakes it has. The text
// may stop in the middle of a line. Returns none if it stops too soon to tell.
pub fn names_dish(start: Str) -> Bool? {
  lines = numbered_lines(split_lines(start))
  title = try lines.first()?.content
  if dish_name(title) is not none { return true }

  may_go_on = lines.size == 1 and "dish:".starts_with(key_of(unicode.words(title).join("")))
  if may_go_on { none } else { false }
}

fn check_characters(lines: [Text]) {
  for index, line in lines {
    for c in line.chars {
      if invisible.is_refused(c) {
        fail Mistake { line: index + 1, problem: :refused_character(c) }
      }
    }
  }
}

fn dish_name(title: Str) -> Text? {
  (label, rest) = title.cut(':')
  name = tidy(try rest)
  if key_of(label) == "dish" and not key_of(name).is_empty() { name } else { none }
}
