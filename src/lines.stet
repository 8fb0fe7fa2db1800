// Splits a dish's file into lines, and says what each one is. `kind_of` decides that.
import unicode
import ./headings { parse_limits, split_heading }
import ./invisible
import ./mistake { Mistake, Problem }
import ./names { key_of }
import ./rules { has_rule_word }

// A line that isn't blank. `text` is all that follows its indent.
pub data Line { number: Int, indent: Text, text: Str, is_comment: Bool }

pub fn Line.mistake(self, take problem: Problem) -> Mistake { Mistake { line: @number, problem } }

fn Line.is_indented(self) -> Bool { not @indent.is_empty() }

// The last three are mistakes. parse.stet says which of a file's mistakes is reported.
pub type Kind =
  | comment
  | title                              // the first line, which has to give the dish's name
  | heading(name: Text, limits: Text)  // a group's, with the words after "pick"
  | option(name: Text)
  | rule
  | hidden_heading  // a comment that looks like the heading of the next line
  | rule_tail       // an indented line that follows a rule
  | indented_rule

pub data ClassifiedLine { line: read Line, kind: Kind }

// Returns each line with its kind, and leaves out those of the kind `comment`.
pub fn classify(lines: [Line]) -> List<ClassifiedLine> {
  awkward_names = awkward_names_in(lines)
  var classified = List<ClassifiedLine>()
  for at, line in lines {
    kind = kind_of(line, classified.last()?.kind, lines[at + 1..], awkward_names)
    if kind != :comment { classified.push(ClassifiedLine { line, kind }) }
  }

  classified
}

// The first kind that fits is the line's. `above` passes over comments, and `below` is the rest of
// the file.
fn kind_of(line: Line, above: Kind?, below: [Line], awkward_names: [AwkwardName]) -> Kind {
  if line.is_comment {
    // Of several comments that hide the same line's heading, only the first counts.
    is_hiding = above != :hidden_heading and hides_heading(line, below)
    return if is_hiding { :hidden_heading } else { :comment }
  }

  if above is none { return :title }
  if is_rule(line, below, awkward_names) {
    return if line.is_indented() { :indented_rule } else { :rule }
  }

  if above == :rule and line.is_indented() { return :rule_tail }
  match take split_heading(line.text) {
    (name, some(limits)) => :heading(name, limits)
    (name, none) => :option(name)
  }
}

// Whether the comment ends like a heading, and the next line is indented below it. Comments that
// are indented below it too don't count as that line.
fn hides_heading(comment: Line, below: [Line]) -> Bool {
  // The indents' sizes rule out most comments, and are much quicker to compare than their text.
  next = below.find_where(line => not line.is_comment or line.indent.size <= comment.indent.size)
    else return false
  not below[next].is_comment
    and split_heading(comment.text).1 is some(limits)
    and parse_limits(limits) is not none
    and below[..next + 1].all(line => is_deeper(line.indent, comment.indent))
}

// A line with "needs" or "excludes" is a rule, unless it looks like a heading, as "Dietary needs:
// pick 1" does. Two kinds of rule look like one too.
fn is_rule(line: Line, below: [Line], awkward_names: [AwkwardName]) -> Bool {
  (name, some(limits)) = split_heading(line.text) else return has_rule_word(line.text)

  // A path may pass through a group such as "Step 1: Pick a size", and then ">" follows the "pick".
  if limits.has('>') and has_rule_word(line.text) { return true }

  // "Dip needs any Sides: Pick 2" is only a heading if it has valid limits, and options below it.
  not line.is_indented()
    and needs_or_excludes_any(name, limits, awkward_names)
    and not (parse_limits(limits) is not none and begins_with_option(below))
}

// Whether the first of these lines is indented, apart from comments and indented rules. The line
// below a hidden heading counts even if it's a rule.
fn begins_with_option(lines: [Line]) -> Bool {
  for at, line in lines {
    if line.is_comment {
      if hides_heading(line, lines[at + 1..]) { return true }
      continue
    }

    if not line.is_indented() { return false }
    if not is_rule(line, below: [], awkward_names: []) { return true }
  }

  false
}

// A group's name that looks like a heading itself, such as "Sides: Pick 2". These are the keys of
// what comes before and after its ": Pick".
type AwkwardName { head: Text, tail: Text }

fn awkward_names_in(lines: [Line]) -> List<AwkwardName> {
  title = lines.find_where(line => not line.is_comment) else return []
  lines[title + 1..].filter_map(line => {
    if line.is_comment { return none }
    (name, some(_)) = split_heading(line.text) else return none
    (head, some(tail)) = split_heading(name) else return none
    AwkwardName { head: key_of(head), tail: key_of(tail) }
  })
}

// Whether what looks like a heading's name and limits could be a rule with `any` of these groups.
fn needs_or_excludes_any(name: Str, limits: Str, groups: [AwkwardName]) -> Bool {
  if groups.is_empty() or not has_rule_word(name) { return false }
  (before, after) = (key_of(name), key_of(limits))
  before.contains("any")
    and groups.any(group => before.ends_with(group.head) and after.starts_with(group.tail))
}

// Returns every line, even a blank one, without its dropped characters. Lines are split first, or
// dropping a character could join a CR and an LF into one line end.
pub fn split_lines(text: Str) -> List<Text> {
  text.replace("\r\n", "\n").replace("\r", "\n").lines().map(invisible.without_dropped)
}

// Numbers the lines from 1, and leaves out the blank ones.
pub fn numbered_lines(all_lines: [Text]) -> List<Line> {
  var lines = List<Line>()
  for index, content in all_lines {
    (indent, text) = split_indent(content)
    seen = invisible.without_kept(text)
    if seen.is_empty() { continue }
    lines.push(Line { number: index + 1, indent, text, is_comment: is_comment(seen) })
  }

  lines
}

// Menus have names such as "#1 Combo", which mustn't vanish.
fn is_comment(content: Str) -> Bool {
  content.starts_with("#") and not (content.decode_char(1) is some((c, _)) and unicode.is_digit(c))
}

// Returns a line's indent, as it's seen, and the rest. A joiner that touches a name is part of it.
fn split_indent(content: Str) -> (Text, Str) {
  (lead, _) = unicode.split_prefix_where(content, c => c.is_space() or invisible.is_kept(c))
  (indent, _) = unicode.split_suffix_where(lead, invisible.is_kept)
  (invisible.without_kept(indent), content[indent.size..])
}

// Indents are compared as text, so that nothing depends on how wide a tab is.
pub fn is_deeper(indent: Str, other: Str) -> Bool {
  indent.size > other.size and indent.starts_with(other)
}
