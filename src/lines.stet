// Sorts the lines of a dish's file.
import unicode
import ./headings { parse_limits, split_heading }
import ./invisible
import ./mistake { Mistake }
import ./names { key_of }
import ./rules { has_rule_word }

// A line that's neither blank nor a comment.
pub data Line {
  number: Int,
  content: Text,
  hidden_heading: Int?,  // The line of a comment that looks like this one's heading.
  is_below_rule: Bool = false,
}

// Lines are split first, or dropping a character could join a CR and an LF into one line end.
pub fn split_lines(text: Str) -> List<Text> {
  text.replace("\r\n", "\n").replace("\r", "\n").lines().map(invisible.without_dropped)
}

pub fn numbered_lines(all_lines: [Text]) -> List<Line> {
  var lines = List<Line>()

  // The line and indent of a comment that looks like a heading, while all since is indented deeper.
  var heading: (Int, Text)? = none
  for index, content in all_lines {
    seen = unicode.trim(invisible.without_kept(content))
    if seen.is_empty() { continue }

    (indent, _) = split_indent(content)
    if heading is some((_, above)) and not is_deeper(indent, above) { heading = none }
    if not is_comment(seen) {
      lines.push(Line { number: index + 1, content, hidden_heading: heading.take()?.0 })
    } else if heading is none and ends_with_limits(content) {
      heading = (index + 1, indent)
    }
  }

  lines
}

fn ends_with_limits(content: Str) -> Bool {
  split_heading(content).1 is some(limits) and parse_limits(limits) is not none
}

// Refuses a line that would join a group further up than what it seems to belong to.
pub fn Line.check_place(self) {
  if @hidden_heading is some(line) { fail Mistake { line, problem: :hidden_heading } }
  if @is_below_rule and is_indented(@content) {
    fail Mistake { line: @number, problem: :wrapped_rule }
  }
}

// Menus have names such as "#1 Combo", which mustn't vanish.
fn is_comment(content: Str) -> Bool {
  content.starts_with("#") and not (content.decode_char(1) is some((c, _)) and unicode.is_digit(c))
}

// Returns the outline's lines, and the rules'.
pub fn sort_lines(lines: [Line]) -> (List<Line>, List<Line>) {
  awkward_names = lines.filter_map(line => heading_like_name(line.content))
  var outline = List<Line>(), rules = List<Line>(), below: Str = ""
  for at, line in reverse lines {
    reads_as_rule =
      is_rule(line.content) or is_heading_like_rule(line.content, below, awkward_names)

    // A hidden heading is a mistake in the outline, even above a rule.
    if not reads_as_rule or line.hidden_heading is not none {
      outline.push(line)
      below = line.content
      continue
    }

    rules.push(line)
    if is_indented(line.content) { continue }  // That has a message of its own.
    below = ""
    if edit outline.last() is some(next) and next.number == lines[at + 1].number {
      next.is_below_rule = true
    }
  }

  (outline.reversed(), rules.reversed())
}

// If the line heads a group such as "Sides: Pick 2", returns the keys of that name's two halves.
fn heading_like_name(content: Str) -> (Text, Text)? {
  (name, some(_)) = split_heading(content) else return none
  (head, tail) = split_heading(name)
  (key_of(head), key_of(try tail))
}

// "Dip needs any Sides: Pick 2" is only a heading if it has limits, and options below it.
fn is_heading_like_rule(content: Str, below: Str, awkward_names: [(Text, Text)]) -> Bool {
  if awkward_names.is_empty() or is_indented(content) { return false }
  (name, some(limits)) = split_heading(content) else return false
  if parse_limits(limits) is not none and is_indented(below) { return false }

  (before, after) = (key_of(name), key_of(limits))
  has_rule_word(name)
    and before.contains("any")
    and awkward_names.any(((head, tail)) => before.ends_with(head) and after.starts_with(tail))
}

pub fn is_rule(content: Str) -> Bool {
  // A path may pass through a group such as "Step 1: Pick a size", and then ">" follows the "pick".
  is_heading = split_heading(content).1 is some(limits) and not limits.has('>')
  not is_heading and has_rule_word(content)
}

pub fn is_indented(content: Str) -> Bool { not split_indent(content).0.is_empty() }

// Returns a line's indent, as it's seen, and the rest. A joiner that touches a name is part of it.
pub fn split_indent(content: Str) -> (Text, Str) {
  (lead, _) = unicode.split_prefix_where(content, c => c.is_space() or invisible.is_kept(c))
  (indent, _) = unicode.split_suffix_where(lead, invisible.is_kept)
  (invisible.without_kept(indent), content[indent.size..])
}

// Indents are compared as text, so that nothing depends on how wide a tab is.
pub fn is_deeper(indent: Str, other: Str) -> Bool {
  indent.size > other.size and indent.starts_with(other)
}
