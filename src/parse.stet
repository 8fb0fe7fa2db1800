// Reads a dish from an indented outline. README.md describes the format.
import unicode
import ./dish { Dish, Group, Option, has_enough_options, is_consistent, is_tree }
import ./invisible
import ./lists { Splitter }
import ./mistake { Mistake, Problem }
import ./names { key_of, tidy }
import ./rules { has_rule_word, read_rule }

// A line that's neither blank nor a comment.
type Line {
  number: Int,
  content: Text,
  hidden_heading: Int?,  // The line of a comment that looks like this one's heading.
  is_below_rule: Bool = false,
}

type Node = dish | group(Size) | option(Size)

// A line that later lines can still be nested in.
type Level {
  node: Node,
  line: Int,
  indent: Text,
  child_indent: Text? = none,
  child_names: Set<Text> = Set(),
}

// `levels` runs from the dish down to the latest line.
type Outline { dish: Dish, levels: List<Level> }

// A group is only checked when its level is closed, since more options may come until then.
spec fn Outline.is_sound(self) -> Bool {
  is_tree(@dish.options, @dish.groups)
    and @dish.rules.size == 0
    and @dish.clauses.size == 0
    and (every level in @levels { is_in(level.node, @dish) })
    and (@dish.groups.size > 0 or (@levels.size > 0 and @levels[0].node == :dish))
    and every at, group in @dish.groups {
      has_enough_options(group)
        or any level in @levels { level.node is :group(open) and open == at }
    }
}

spec fn is_in(node: Node, dish: Dish) -> Bool {
  match node {
    :dish => true
    :group(at) => at < dish.groups.size
    :option(at) => at < dish.options.size
  }
}

pub fn parse(text: Str) -> Dish {
  claim if succeeds { is_consistent(result) }

  all_lines = split_lines(text)
  check_characters(all_lines)
  lines = numbered_lines(all_lines)
  title = lines.first() else fail Mistake { line: 1, problem: :no_dish_name }
  title.check_place()
  name = dish_name(title.content) else fail Mistake { line: title.number, problem: :no_dish_name }
  var outline = Outline {
    dish: Dish { name },
    levels: [Level { node: :dish, line: title.number, indent: "", child_indent: "" }],
  }

  (outline_lines, rule_lines) = sort_lines(lines[1..])
  for line in outline_lines {
    outline.add(line) catch Problem(problem) { fail Mistake { line: line.number, problem } }
  }

  while not outline.levels.is_empty() { outline.close_level() }

  // Rules are read last, since one may name an option that's further down.
  var dish = take outline.dish
  splitter = Splitter.new(dish)
  for line in rule_lines {
    if is_indented(line.content) { fail Mistake { line: line.number, problem: :indented_rule } }
    rule = read_rule(line.content, dish, splitter) catch problem {
      fail Mistake { line: line.number, problem }
    }

    dish.add_rule(rule)
  }

  dish
}

// Whether a file that starts with this text gives a dish's name, whatever mistakes it has. The text
// may stop in the middle of a line. Returns none if it stops too soon to tell.
pub fn names_dish(start: Str) -> Bool? {
  lines = numbered_lines(split_lines(start))
  title = try lines.first()?.content
  if dish_name(title) is not none { return true }

  may_go_on = lines.size == 1 and "dish:".starts_with(key_of(unicode.words(title).join("")))
  if may_go_on { none } else { false }
}

// Lines are split first, or dropping a character could join a CR and an LF into one line end.
fn split_lines(text: Str) -> List<Text> {
  text.replace("\r\n", "\n").replace("\r", "\n").lines().map(invisible.without_dropped)
}

fn check_characters(lines: [Text]) {
  for index, line in lines {
    for c in line.chars {
      if invisible.is_refused(c) {
        fail Mistake { line: index + 1, problem: :refused_character(c) }
      }
    }
  }
}

fn numbered_lines(all_lines: [Text]) -> List<Line> {
  var lines = List<Line>()

  // The line and indent of a comment that looks like a heading, while all since is indented deeper.
  var heading: (Int, Text)? = none
  for index, content in all_lines {
    seen = unicode.trim(invisible.without_kept(content))
    if seen.is_empty() { continue }

    (indent, _) = split_indent(content)
    if heading is some((_, above)) and not is_deeper(indent, above) { heading = none }
    if not is_comment(seen) {
      lines.push(Line { number: index + 1, content, hidden_heading: heading.take()?.0 })
    } else if heading is none and ends_with_limits(content) {
      heading = (index + 1, indent)
    }
  }

  lines
}

fn ends_with_limits(content: Str) -> Bool {
  split_heading(content).1 is some(limits) and parse_limits(limits) is not none
}

// Refuses a line that would join a group further up than what it seems to belong to.
fn Line.check_place(self) {
  if @hidden_heading is some(line) { fail Mistake { line, problem: :hidden_heading } }
  if @is_below_rule and is_indented(@content) {
    fail Mistake { line: @number, problem: :wrapped_rule }
  }
}

// Menus have names such as "#1 Combo", which mustn't vanish.
fn is_comment(content: Str) -> Bool {
  content.starts_with("#") and not (content.decode_char(1) is some((c, _)) and unicode.is_digit(c))
}

fn dish_name(title: Str) -> Text? {
  (label, rest) = title.cut(':')
  name = tidy(try rest)
  if key_of(label) == "dish" and not key_of(name).is_empty() { name } else { none }
}

fn Outline.add(edit self, line: Line) {
  proved require @is_sound()
  claim if succeeds { @is_sound() }

  // A rule only comes here if it's below a hidden heading, and its indent mustn't end a group.
  if line.hidden_heading is not none and is_rule(line.content) { line.check_place() }

  (indent, rest) = split_indent(line.content)
  while @levels.size > 1 and not is_deeper(indent, @levels[@levels.size - 1].indent) {
    invariant @is_sound()

    @close_level()
  }

  line.check_place()

  edit parent = @levels[@levels.size - 1]
  if parent.child_indent is some(usual) and usual != indent { fail Problem.bad_indent }
  parent.child_indent = indent

  (name, limits) = split_heading(rest)
  key = key_of(name)
  if key.is_empty() { fail Problem.no_name }
  if name.has('>') { fail Problem.reserved_sign }
  if not parent.child_names.add(key) { fail Problem.repeated_name(name) }

  node = match (parent.node, limits) {
    (:group(group), none) => add_option(edit @dish, name, group)
    (:group(_), some(_)) => fail Problem.group_in_group
    (:dish, some(words)) => add_group(edit @dish, name, none, words)
    (:option(owner), some(words)) => add_group(edit @dish, name, owner, words)
    (_, none) => fail Problem.expected_group
  }

  @levels.push(Level { node, line: line.number, indent })
}

// Returns a line's indent, as it's seen, and the rest. A joiner that touches a name is part of it.
fn split_indent(content: Str) -> (Text, Str) {
  (lead, _) = unicode.split_prefix_where(content, c => c.is_space() or invisible.is_kept(c))
  (indent, _) = unicode.split_suffix_where(lead, invisible.is_kept)
  (invisible.without_kept(indent), content[indent.size..])
}

// Indents are compared as text, so that nothing depends on how wide a tab is.
fn is_deeper(indent: Str, other: Str) -> Bool {
  indent.size > other.size and indent.starts_with(other)
}

fn Outline.close_level(edit self) {
  proved require @is_sound()
  claim if succeeds { @is_sound() }

  Level { node, line, .. } = @levels.pop() else panic("a level is open")
  match node {
    :dish => if @dish.groups.is_empty() { fail Mistake { line, problem: :no_groups } }
    :group(index) => {
      group = @dish.groups[index]
      if group.options.is_empty() { fail Mistake { line, problem: :no_options } }
      if group.least > group.options.size {
        fail Mistake { line, problem: :too_few_options(group.least, group.options.size) }
      }
    }
    :option(_) => {}
  }
}

// Returns a line's name and, if it's a group's heading, the words after "pick".
fn split_heading(content: Str) -> (Text, Text?) {
  if content.cut_last(':') is (name, some(rest)) {
    lowered = tidy(invisible.without_kept(rest)).lower_ascii()
    (keyword, limits) = lowered.cut(' ')
    if keyword == "pick" { return (tidy(name), copy (limits else "")) }
  }

  (tidy(content), none)
}

fn add_option(edit dish: Dish, name: Str, group: Size) -> Node {
  option = dish.options.size
  dish.options.push(Option { name, group })
  dish.groups[group].options.push(option)
  :option(option)
}

fn add_group(edit dish: Dish, name: Str, owner: Size?, limits: Str) -> Node {
  (least, most) = parse_limits(limits) else fail Problem.bad_limits
  dish.groups.push(Group { name, owner, options: [], least, most })
  :group(dish.groups.size - 1)
}

fn parse_limits(limits: Str) -> (Size, Size?)? {
  match limits.words().list() {
    ["any"] => (0, none)
    ["at", "least", least] => (try parse_count(least), none)
    ["up", "to", most] => parse_range("0", most)
    [least, "to", most] => parse_range(least, most)
    [count] => parse_range(count, count)
    else => none
  }
}

fn parse_range(low: Str, high: Str) -> (Size, Size?)? {
  least = try parse_count(low)
  most = try parse_count(high)
  if least <= most { (least, most) } else { none }
}

fn parse_count(digits: Str) -> Size? { Size.of(try digits.parse_digits(10)) }

// Returns the outline's lines, and the rules'.
fn sort_lines(lines: [Line]) -> (List<Line>, List<Line>) {
  awkward_names = lines.filter_map(line => heading_like_name(line.content))
  var outline = List<Line>(), rules = List<Line>(), below: Str = ""
  for at, line in reverse lines {
    reads_as_rule =
      is_rule(line.content) or is_heading_like_rule(line.content, below, awkward_names)

    // A hidden heading is a mistake in the outline, even above a rule.
    if not reads_as_rule or line.hidden_heading is not none {
      outline.push(line)
      below = line.content
      continue
    }

    rules.push(line)
    if is_indented(line.content) { continue }  // That has a message of its own.
    below = ""
    if edit outline.last() is some(next) and next.number == lines[at + 1].number {
      next.is_below_rule = true
    }
  }

  (outline.reversed(), rules.reversed())
}

// If the line heads a group such as "Sides: Pick 2", returns the keys of that name's two halves.
fn heading_like_name(content: Str) -> (Text, Text)? {
  (name, some(_)) = split_heading(content) else return none
  (head, tail) = split_heading(name)
  (key_of(head), key_of(try tail))
}

// "Dip needs any Sides: Pick 2" is only a heading if it has limits, and options below it.
fn is_heading_like_rule(content: Str, below: Str, awkward_names: [(Text, Text)]) -> Bool {
  if awkward_names.is_empty() or is_indented(content) { return false }
  (name, some(limits)) = split_heading(content) else return false
  if parse_limits(limits) is not none and is_indented(below) { return false }

  (before, after) = (key_of(name), key_of(limits))
  has_rule_word(name)
    and before.contains("any")
    and awkward_names.any(((head, tail)) => before.ends_with(head) and after.starts_with(tail))
}

fn is_indented(content: Str) -> Bool { not split_indent(content).0.is_empty() }

fn is_rule(content: Str) -> Bool {
  // A path may pass through a group such as "Step 1: Pick a size", and then ">" follows the "pick".
  is_heading = split_heading(content).1 is some(limits) and not limits.has('>')
  not is_heading and has_rule_word(content)
}
