// Dishes that were pasted from elsewhere, with line ends and characters that staff can't see.
import random
import unicode
import ./analysis { analyze }
import ./dish { Dish, Group, Option }
import ./helpers { svg_of }
import ./model
import ./writer { lines_of }
import ./parse { parse }
import ./verdict { Verdict }

const ramen = "Dish: Ramen\nBroth: pick 1\n  Shoyu\n  Miso\nToppings: pick any\n  Corn\n"

// These lists are written out from README.md, and not taken from the code that they check.
const refused_ranges = [(0x0, 0x8), (0xb, 0xc), (0xe, 0x1f), (0x7f, 0x9f), (0x2028, 0x2029)]

const dropped_ranges = [
  (0xad, 0xad),
  (0x61c, 0x61c),
  (0x200b, 0x200b),
  (0x200e, 0x200f),
  (0x202a, 0x202e),
  (0x2060, 0x2060),
  (0x2066, 0x2069),
  (0xfeff, 0xfeff),
]

const kept_ranges = [(0x200c, 0x200d), (0xfe00, 0xfe0f)]

fn chars_in(ranges: [(Int, Int)]) -> List<Char> {
  var chars = List<Char>()
  for (first, last) in ranges {
    for code in first..=last {
      if Char.of(u32(code)) is some(c) { chars.push(c) }
    }
  }

  chars
}

fn verdicts(dish: Dish) -> List<Verdict> {
  analyze(dish, 1_000_000).findings.map(finding => finding.verdict)
}

// The diagram is drawn from the dish alone, so files that read the same give the same output.
type Reading = accepted(Dish) | refused(line: Int, message: Text)

fn reading_of(text: Str) -> Reading {
  dish = parse(text) catch mistake { return :refused(mistake.line, mistake.problem.message()) }
  :accepted(dish)
}

// Leaves out of the names, or the message, all that can't be seen.
fn as_seen(take reading: Reading) -> Reading {
  match take reading {
    :refused(line, message) => :refused(line, seen(message).replace(" ", ""))
    :accepted(dish) => :accepted(Dish {
      name: seen(dish.name),
      options: dish.options.map(option => Option { ..option, name: seen(option.name) }),
      groups: dish.groups.map(group => Group { ..group, name: seen(group.name) }),
      rules: dish.rules,
    })
  }
}

fn seen(take text: Text) -> Text {
  for c in chars_in(kept_ranges) { text = text.replace("{c}", "") }
  text.words().list().join(" ")
}

fn any_dish(seed: u32) -> Dish {
  if seed % 2 == 0 { model.namesake_dish(seed) } else { model.jargon_dish(seed) }
}

// Returns a file that often has a mistake.
fn perhaps_damaged(take lines: List<Text>, edit rng: random.Rng) -> List<Text> {
  at = rng.below(lines.size)
  match rng.below(4) {
    0 => lines.insert(at, lines[at])
    1 => lines[at] = lines[at].first_chars(rng.between(0, lines[at].char_count()))
    2 => lines.swap(at, rng.below(lines.size))
    else => {}
  }

  lines
}

fn insert_anywhere(edit line: Text, c: Char, edit rng: random.Rng) {
  line.insert(line.first_chars(rng.between(0, line.char_count())).size, "{c}")
}

// Adds up to three of `chars` to each line. Many of them go in its indent or at its end.
fn sprinkled(take lines: List<Text>, chars: [Char], edit rng: random.Rng) -> List<Text> {
  for edit line in lines {
    for _ in 0..rng.below(4) {
      c = chars[rng.below(chars.size)]
      indent = line.size - line.trim_start().size
      match rng.below(4) {
        0 => line.insert(rng.between(0, indent), "{c}")
        1 => line.push_char(c)
        else => insert_anywhere(edit line, c, edit rng)
      }
    }
  }

  lines
}

// Ends each line in its own way.
fn with_any_ends(lines: [Text], edit rng: random.Rng) -> Text {
  var text = ""
  for line in lines {
    text.add(line)

    // An LF straight after a CR would be part of the same line end.
    text.add(["\r", "\r\n", "\n"][rng.below(if text.ends_with("\r") { 2 } else { 3 })])
  }

  text
}

test "a rule after a comment that ends with a lone CR is read" {
  dish = parse("{ramen}Corn needs Miso\n# Allergy\rCorn excludes Miso\n")
  expect dish.rules.size == 2
  expect verdicts(dish) == [:free, :free, :impossible]
}

test "however each line ends, the whole dish is read, and lines are counted" (
  seed: u32,
  style: u32,
) {
  dish = any_dish(seed)
  var rng = random.new(style), lines = lines_of(dish, style)
  expect reading_of(with_any_ends(lines, edit rng)) == :accepted(dish)

  title = lines.find_where(line => line.contains(dish.name))
  at = writer.top_level_place(edit rng, lines, (title else panic("a dish has a name")) + 1)
  lines.insert(at, "Tea needs Milk")
  expect reading_of(with_any_ends(lines, edit rng))
    == :refused(at + 1, "no option is called \"Tea\"")
}

test "changing all of a file's line ends changes nothing" (seed: u32, style: u32) {
  var rng = random.new(style)
  lines = perhaps_damaged(lines_of(any_dish(seed), style), edit rng)
  for line_end in ["\n", "\r\n", "\r"] {
    expect reading_of(lines.join(line_end)) == reading_of(with_any_ends(lines, edit rng))
  }
}

test "the first refused character is reported, wherever it stands" (seed: u32, style: u32) {
  var rng = random.new(style)
  lines = perhaps_damaged(lines_of(any_dish(seed), style), edit rng)
  refused = chars_in(refused_ranges)
  for c in refused {
    var spoiled = copy lines
    at = rng.below(lines.size)
    insert_anywhere(edit spoiled[at], c, edit rng)
    spoiled[rng.between(at, lines.size - 1)].push_char(refused[rng.below(refused.size)])
    expect reading_of(with_any_ends(spoiled, edit rng))
      == :refused(at + 1, "the invisible character U+{Int(c).hex(4).upper_ascii()} isn't allowed")
  }
}

test "a comment never hides a rule behind anything that could be shown as a line end" {
  for c in chars_in([(0, 0x10ffff)]) {
    if c != '\t' and unicode.category(c) is :control | :line_separator | :paragraph_separator {
      match reading_of("{ramen}# Allergy{c}Corn excludes Miso") {
        :accepted(dish) => expect dish.rules.size == 1
        :refused(line, _) => expect line == 7
      }
    }
  }
}

test "a line with only a zero-width space isn't an option" {
  expect verdicts(parse("Dish: D\nToppings: pick 1\n  Corn\n  \u{200b}\n")) == [:unavoidable]
  expect reading_of("Dish: Ramen\nToppings: pick 2\n  Corn\n  \u{200b}\n")
    == :refused(2, "this group asks for 2 picks, but only has 1")
}

test "a zero-width space doesn't make a name differ" {
  pasted = ramen.replace("Corn", "Corn\u{200b}")
  expect reading_of("{pasted}Corn needs Miso\n") == :accepted(parse("{ramen}Corn needs Miso\n"))
  expect reading_of("{pasted}Sides: pick any\n  Corn\nCorn needs Miso\n")
    == :refused(9, "several options are called \"Corn\", so say which, as in \"Toppings > Corn\"")
}

test "a name can't reverse its line in the panels" {
  dish = parse("{ramen}Corn needs Miso\n".replace("Corn", "Co\u{202e}rn"))
  expect svg_of(dish, 1_000_000).contains(">Corn needs Miso<")
}

test "adding dropped characters anywhere in its lines never changes a file" (
  seed: u32,
  style: u32,
) {
  var rng = random.new(style)
  lines = perhaps_damaged(lines_of(any_dish(seed), style), edit rng)
  pasted = sprinkled(lines, chars_in(dropped_ranges), edit rng)
  expect reading_of(with_any_ends(pasted, edit rng)) == reading_of(lines.join("\n"))
}

test "a dropped character between a CR and an LF is a blank line" {
  expect reading_of("Dish: D\r\u{200b}\nEgg") is :refused(3, _)
}

test "a line with only a joiner or a selector isn't an option" {
  dish = parse("Dish: D\nToppings: pick 1\n  Corn\n  \u{200d} \u{fe0f}\n")
  expect verdicts(dish) == [:unavoidable]
}

test "a joiner or a selector doesn't make a name differ" {
  chili = "{ramen}  Hot 🌶\u{fe0f}\n"
  expect parse("{chili}Hot 🌶 needs Miso").rules[0].subject == 3
  expect reading_of("{chili}  Hot 🌶") == :refused(8, "\"Hot 🌶\" is already listed here")
  expect reading_of("{chili}Sides: pick any\n  Hot 🌶\nHot 🌶 needs Miso") == :refused(
    10,
    "several options are called \"Hot 🌶\", so say which, as in \"Toppings > Hot 🌶\u{fe0f}\"",
  )
}

test "adding kept characters anywhere only changes how names are spelled" (seed: u32, style: u32) {
  var rng = random.new(style)
  whole = lines_of(any_dish(seed), style)
  for lines in [whole, perhaps_damaged(whole, edit rng)] {
    pasted = sprinkled(lines, chars_in(kept_ranges), edit rng)
    expect as_seen(reading_of(pasted.join("\n"))) == as_seen(reading_of(lines.join("\n")))
  }
}

test "names keep their kept characters" (seed: u32, style: u32) {
  var rng = random.new(style), dish = model.wordy_dish(seed)
  kept = chars_in(kept_ranges)
  insert_anywhere(edit dish.name, kept[rng.below(kept.size)], edit rng)
  for edit group in dish.groups {
    insert_anywhere(edit group.name, kept[rng.below(kept.size)], edit rng)
  }

  for edit option in dish.options {
    insert_anywhere(edit option.name, kept[rng.below(kept.size)], edit rng)
  }

  expect parse(writer.text_of(dish, style)) == dish
}

test "a kept character in an indent is no part of the name, unless it touches the name" {
  dish = parse("Dish: D\nG: pick 1\n\u{200d}  a\n \u{fe0f} \u{200d}b")
  expect dish.options.map(option => option.name) == ["a", "\u{200d}b"]
}

test "a name of only kept characters is missing" {
  expect reading_of("Dish: \u{fe0f}\nG: pick 1\n a") == reading_of("Dish:\nG: pick 1\n a")
  expect reading_of("Dish: D\n\u{200c}: pick 1\n a") == :refused(2, "a name is missing")
  expect reading_of("{ramen}Corn needs \u{200d}") == reading_of("{ramen}Corn needs")
}

test "every other character stays in a name, and makes it differ" {
  set_time_limit(120s)
  listed = Set.of(chars_in(refused_ranges) + chars_in(dropped_ranges) + chars_in(kept_ranges))
  for c in chars_in([(0, 0x10ffff)]) {
    if listed.has(c) or c is '\n' | '\r' | '>' { continue }
    name = parse("Dish: D\nG: pick 1\n ab\n a{c}b").options[1].name
    expect name == if c.is_space() { "a b" } else { "a{c}b" }
  }
}

test "a line that begins with # is read just when a decimal digit comes next" {
  set_time_limit(120s)
  refused = Set.of(chars_in(refused_ranges))
  for c in chars_in([(0, 0x10ffff)]) {
    if refused.has(c) { continue }
    is_read = parse("Dish: D\nG: pick 1\n a\n #{c}").options.size == 2
    expect is_read == (unicode.category(c) == :decimal_number)
  }
}

test "letters of different alphabets differ, even if they look alike" {
  expect reading_of("{ramen}C\u{43e}rn needs Miso")
    == :refused(7, "no option is called \"C\u{43e}rn\"")
}
