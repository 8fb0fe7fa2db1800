import random
import ./parse { parse }

const wings = """
  Dish: Wings
  Sauces: pick any
    Plain
    Sweet and sour
    Salt, lime or chili
    1,000 Island
  Sides and more: pick any
    Fries
    Or so
    Any sauces
  """

fn reading_of(text: Str) -> Reading { Splitter.new(parse(wings)).split(text) }

test "items are separated by a comma, either word, or a comma and a word" {
  (separator, has_and, has_or) = each(
    (",", false, false),
    (" , ", false, false),
    (" AND ", true, false),
    (", and ", true, false),
    (" Or ", false, true),
    (",or ", false, true),
    (", \u{200d} o\u{fe0f}r ", false, true),
  )

  expect reading_of("Plain{separator}Fries")
    == :one_way(Split { items: ["Plain", "Fries"], has_and, has_or })
}

test "the separators in a name or a path are part of it" {
  item = each(
    "Sweet and sour",
    "Salt, lime or chili",
    "1,000 Island",
    "Or so",
    "ANY Sides and more",
    "Sides and more > Or so",
  )
  expect reading_of("{item}, Plain, {item}") == :one_way(Split { items: [item, "Plain", item] })
}

test "an item that's both an option and a group can be read in two ways" {
  expect reading_of("Fries or any Sauces") == :several_ways
}

test "a list that can't be read gives the piece where the furthest reading stopped" {
  (text, piece) = each(
    ("Sweet and sour, Hot mayo and Plain", "Hot mayo"),
    ("Plain, or Mayo", "Mayo"),
    ("Plain or Sweet and salty", "Sweet"),
    ("any Dips or Plain", "any Dips"),
    ("Plain or any", "any"),
    ("Plain Fries", "Plain Fries"),
    ("Plain or", ""),
    ("Plain and, Fries", ""),
    (", Plain", ""),
  )

  expect reading_of(text) == :stopped_at(piece)
}

// Tries every split of the words, and lowers `unread` to the fewest that any reading leaves.
fn all_splits(words: [Text], known: [Text], edit unread: Int) -> List<Split> {
  unread = min(unread, words.size)
  var splits = List<Split>()
  for end in 1..=words.size {
    for item in known.filter(name => name == words[..end].join(" ")) {
      if end == words.size { splits.push(Split { items: [item] }) }
      for next in end + 1..=words.size {
        separator = words[end..next].join(" ")
        if separator is not "," | "and" | "or" | ", and" | ", or" { continue }
        for rest in all_splits(words[next..], known, edit unread) {
          splits.push(Split {
            items: [item] + rest.items,
            has_and: rest.has_and or separator.contains("and"),
            has_or: rest.has_or or separator.contains("or"),
          })
        }
      }
    }
  }

  splits
}

fn phrase(edit rng: random.Rng, words: [Text], most: Int) -> Text {
  List.filled_by(rng.between(1, most), _ => copy words[rng.below(words.size)]).join(" ")
}

test "reading a list agrees with trying every split" (seed: u32) {
  var rng = random.new(seed)
  separators: List<Text> = [",", "and", "or"]
  vocabulary: List<Text> = ["a", "a", "a", "b", "b", "any", ",", "and", "or"]
  group = phrase(edit rng, vocabulary, 2)
  options = Set.of(List.filled_by(12, _ => phrase(edit rng, vocabulary, 3))).keys()
  splitter = Splitter.new(parse("Dish: D\n{group}: pick any\n {options.join("\n ")}"))
  known = options + ["any {group}"]
  for _ in 0..50 {
    var text = phrase(edit rng, known, 1)
    for _ in 0..rng.below(4) {
      text += " {phrase(edit rng, separators, 2)} {phrase(edit rng, known, 1)}"
    }

    words = text.words().map(word => copy word)
    var unread: Int = words.size
    expected: Reading = match all_splits(words, known, edit unread) {
      [] => :stopped_at(
        words.last_items(unread).split_where(word => separators.has(word))[0].join(" ")
      )
      [only] => :one_way(only)
      else => :several_ways
    }

    expect splitter.split(text) == expected
  }
}
