// Slips in a file that mustn't silently give a dish other than the one that staff meant.
import random
import ./helpers { mistake_in }
import ./model
import ./writer { lines_of, random_text }
import ./parse { parse }

fn is_rule(line: Str) -> Bool {
  words = line.lower_ascii().words().list()
  (words.has("needs") or words.has("excludes")) and not words.has("pick") and not words.has("#")
}

test "wherever a rule stands, and wherever it's wrapped, its tail is refused" (
  seed: u32,
  style: u32,
) {
  var rng = random.new(style)
  lines = lines_of(model.namesake_dish(seed), style)
  for at, line in lines {
    if not is_rule(line) { continue }
    words = line.words().list()
    cut = rng.between(1, words.size - 1)
    head = words[..cut].join(" ")
    gap = List.filled_by(rng.below(3), _ => random_text(edit rng, ["", "# A note", "    # A note"]))
    tail = random_text(edit rng, [" ", "  ", "    ", "\t"]) + words[cut..].join(" ")
    wrapped = lines[..at] + [head] + gap + [tail] + lines[at + 1..]
    mistake = mistake_in(wrapped.join("\n"))
    (head_line, tail_line) = (at + 1, at + gap.size + 2)
    if not is_rule(head) {
      expect mistake is some((reported, _)) and reported == head_line
    } else if not is_rule(tail) {
      expect mistake == (tail_line, :wrapped_rule)
    } else if mistake?.0 != head_line {
      // A path through "Dietary needs" made two rules, and the first happens to be whole.
      expect mistake == (tail_line, :indented_rule)
    }
  }
}

fn depth_of(line: Str) -> Int { line.size - line.trim_start().size }

fn commented_out(take line: Text, sign: Str) -> Text {
  line.insert(depth_of(line), sign)
  line
}

test "a group is commented out whole, or else refused, so its options never join another" (
  seed: u32,
  style: u32,
) {
  var rng = random.new(style)
  dish = model.with_rules(model.wordy_dish(seed), [])
  lines = lines_of(dish, style).filter(line => not line.contains("#"))
  for group in dish.groups {
    start = lines.find_where(line => line.trim().starts_with("{group.name}:"))
      else panic("a group has a heading")
    var changed = copy lines
    changed[start] = commented_out(lines[start], random_text(edit rng, ["#", "# ", "## "]))
    expect mistake_in(changed.join("\n")) is some((reported, problem))
      and reported == start + 1
      and problem.message().contains("comment out")

    for at in start + 1..lines.size {
      if lines[at].is_blank() { continue }
      if depth_of(lines[at]) <= depth_of(lines[start]) { break }
      expect mistake_in(changed.join("\n")) is some((reported, _)) and reported == start + 1
      changed[at] = commented_out(lines[at], "# ")
    }

    others = List
      .filled_by(dish.options.size, option => writer.path_to(dish, option))
      .filter(path => not path.has(group.name))
    if others.is_empty() {
      expect mistake_in(changed.join("\n")) is some((_, :no_groups))
    } else {
      rest = parse(changed.join("\n"))
      expect List.filled_by(rest.options.size, option => writer.path_to(rest, option)) == others
    }
  }
}
