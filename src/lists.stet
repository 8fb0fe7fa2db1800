// Splits the right side of a rule into its items. A name such as "Sweet and sour" may have
// separators of its own, so a split is only right if the dish knows every item.
import ./dish { Dish }
import ./invisible
import ./names { Names }

pub data Split { items: List<Text> = [], has_and: Bool = false, has_or: Bool = false }

pub type Reading =
  | one_way(Split)
  | several_ways
  | stopped_at(Text)  // where the furthest reading stopped, up to the next separator

// No item has more than `most_separators` in it, which keeps a long list quick to read.
pub type Splitter { pub readonly names: Names, most_separators: Int }

pub fn Splitter.new(dish: Dish) -> Splitter {
  claim result.names.option_count() == dish.options.size

  in_groups = dish.groups.map(group => count_separators(group.name))
  var in_paths = List<Int>()
  for at, option in dish.options {
    above = if dish.parent(at) is some(parent) { in_paths[parent] } else { 0 }
    in_paths.push(above + in_groups[option.group] + count_separators(option.name))
  }

  Splitter { names: Names.new(dish), most_separators: in_paths.max() else 0 }
}

// How a token is reached: after an item that's made of the tokens `start..end`.
type Arrival { start: Int, end: Int, is_only_way: Bool }

pub fn Splitter.split(self, text: Str) -> Reading {
  claim if result is :one_way(split) { split.items.size > 0 }

  tokens = tokens_of(text)
  finish = tokens.size + 1  // An arrival at `tokens.size` follows a separator, and lacks its item.
  var arrivals = List<Arrival?>.filled(finish + 1, none), furthest = 0
  arrivals[0] = Arrival { start: 0, end: 0, is_only_way: true }
  for start in 0..=tokens.size {
    is_only_way = arrivals[start]?.is_only_way else continue
    furthest = start
    for end in @item_ends(tokens, start) {
      meanings = @count_meanings(text_of(tokens[start..end], text))
      if meanings == 0 { continue }
      for next in end + 1..=end + longest_separator(tokens[end..]) {
        is_first = arrivals[next] is none
        arrivals[next] = Arrival {
          start,
          end,
          is_only_way: is_only_way and is_first and meanings == 1,
        }
      }
    }
  }

  if arrivals[finish] is some(last) {
    return if last.is_only_way {
      :one_way(trace_back(arrivals, tokens, text))
    } else {
      :several_ways
    }
  }

  rest = tokens[furthest..]
  :stopped_at(text_of(rest[..rest.find_where(is_separator) else rest.size], text))
}

// Returns where an item that begins with the token at `start` could end.
fn Splitter.item_ends(self, tokens: [Token], start: Int) -> List<Int> {
  var ends = List<Int>()
  for end in start + 1..=tokens.size {
    if ends.size > @most_separators { break }
    if end == tokens.size or is_separator(tokens[end]) { ends.push(end) }
  }

  ends
}

// Returns how many of the words, from the first on, could be one item.
pub fn Splitter.longest_item(self, words: [Str]) -> Int {
  var separators = 0
  for at, word in words {
    separators += count_separators(word)
    if separators > @most_separators { return at }
  }

  words.size
}

// Namesakes count as one meaning, since it's a path that tells them apart.
fn Splitter.count_meanings(self, item: Str) -> Int {
  is_option = not @names.matches(item).is_empty()
  is_group = after_any(item) is some(name) and not @names.group_matches(name).is_empty()
  [is_option, is_group].count(is_known => is_known)
}

fn trace_back(arrivals: [Arrival?], tokens: [Token], text: Str) -> Split {
  var split = Split {}, next = arrivals.size - 1
  while next > 0 {
    Arrival { start, end, .. } = arrivals[next] else panic("a reading runs back to the start")
    split.items.push(text_of(tokens[start..end], text))
    for separator in tokens[end..min(next, tokens.size)] {
      if separator.role == :and_word { split.has_and = true }
      if separator.role == :or_word { split.has_or = true }
    }

    next = start
  }

  split.items.reverse()
  split
}

pub fn is_list(text: Str) -> Bool { count_separators(text) > 0 or after_any(text) is not none }

// Returns GROUP, if the item is `any GROUP`.
pub fn after_any(item: Str) -> Text? {
  tokens = tokens_of(item)
  if tokens.size > 1 and tokens[0].role == :any_word { text_of(tokens[1..], item) } else { none }
}

type Role = comma | and_word | or_word | any_word | other_word

// A word or a comma, at the bytes `start..end` of its text.
type Token { role: Role, start: Int, end: Int }

// The text has to have plain spaces between its words. A word that can't be seen is left out.
fn tokens_of(text: Str) -> List<Token> {
  var tokens = List<Token>(), start = 0
  for end in 0..=text.size {
    if end < text.size and text[end] is not ' ' | ',' { continue }
    word = invisible.without_kept(text[start..end]).lower_ascii()
    if not word.is_empty() { tokens.push(Token { role: role_of(word), start, end }) }
    start = end + 1
    if text.get(end) == ',' { tokens.push(Token { role: :comma, start: end, end: start }) }
  }

  tokens
}

table role_of(word: Str) -> Role {
  "and" => :and_word
  "or"  => :or_word
  "any" => :any_word
  else  => :other_word
}

fn text_of(tokens: [Token], text: Str) -> Text {
  if tokens.is_empty() { "" } else { text[tokens[0].start..tokens[tokens.size - 1].end] }
}

fn is_separator(token: Token) -> Bool { token.role is :comma | :and_word | :or_word }

fn count_separators(text: Str) -> Int { tokens_of(text).count(is_separator) }

// The word after a comma may be part of the separator, or may begin a name.
fn longest_separator(tokens: [Token]) -> Int {
  if tokens.first_items(2).map(token => token.role) is [:comma, :and_word | :or_word] {
    2
  } else {
    1
  }
}
