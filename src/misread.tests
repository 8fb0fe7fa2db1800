// Slips in a file that mustn't silently give a dish other than the one that staff meant.
import random
import ./model
import ./outline { one_of }
import ./parse { Mistake, parse }

fn lines_of(seed: u32, style: u32) -> List<Text> {
  outline.text_of(model.namesake_dish(seed), style).lines().map(line => copy line)
}

fn mistake_in(lines: [Text]) -> Mistake? {
  _ = parse(lines.join("\n")) catch mistake { return mistake }
  none
}

fn is_rule(line: Str) -> Bool {
  words = line.lower_ascii().words().list()
  (words.has("needs") or words.has("excludes")) and not words.has("pick") and not words.has("#")
}

test "wherever a rule stands, and wherever it's wrapped, its tail is refused" (
  seed: u32,
  style: u32,
) {
  var rng = random.new(style)
  lines = lines_of(seed, style)
  for at, line in lines {
    if not is_rule(line) { continue }
    words = line.words().list()
    cut = rng.between(1, words.size - 1)
    head = words[..cut].join(" ")
    gap = List.filled_by(rng.below(3), _ => one_of(edit rng, ["", "# A note", "    # A note"]))
    tail = one_of(edit rng, [" ", "  ", "    ", "\t"]) + words[cut..].join(" ")
    mistake = mistake_in(lines[..at] + [head] + gap + [tail] + lines[at + 1..])
    (head_line, tail_line) = (at + 1, at + gap.size + 2)
    if not is_rule(head) {
      expect mistake?.line == head_line
    } else if not is_rule(tail) {
      expect mistake == Mistake { line: tail_line, problem: :wrapped_rule }
    } else if mistake?.line != head_line {
      // A path through "Dietary needs" made two rules, and the first happens to be whole.
      expect mistake == Mistake { line: tail_line, problem: :indented_rule }
    }
  }
}
