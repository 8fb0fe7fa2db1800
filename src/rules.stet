// Reads a rule from its line, once the dish's options and groups are known.
import unicode
import ./dish { Demand, Dish, Item, Rule, RuleKind, Wording, links_others }
import ./invisible
import ./lists { Split, Splitter, after_any, is_list }
import ./mistake { Problem }
import ./names { Names, key_of, tidy }
import ./wording { usual_wording }

pub fn has_rule_word(text: Str) -> Bool {
  unicode.words(text).any(word => rule_kind(word) is not none)
}

fn rule_kind(word: Str) -> RuleKind? {
  RuleKind.from_name(invisible.without_kept(word).lower_ascii())
}

pub fn read_rule(content: Str, dish: Dish, splitter: Splitter) -> Rule {
  claim if succeeds {
    links_others(result, splitter.names.option_count(), dish.groups)
  }

  var rule = parse_rule(content, dish, splitter)
  rule.wording = choose_wording(rule, content, dish, splitter)
  rule
}

fn parse_rule(content: Str, dish: Dish, splitter: Splitter) -> Rule {
  claim if succeeds {
    links_others(result, splitter.names.option_count(), dish.groups)
  }

  words = unicode.words(content)
  (at, kind) = find_rule_word(words, splitter)
  left = words[..at].join(" ")
  subject = find_option(left, splitter.names) else fail Problem.unknown_option(left)
  (items, split) = parse_items(words[at + 1..].join(" "), splitter)
  demand = demand_of(kind, items, split) else fail Problem.all_or_one
  if items.any(item => is_only(item, subject, dish)) { fail Problem.rule_on_itself }
  Rule { subject, demand, items }
}

// A list keeps its line, with single spaces, if its usual wording would be refused or read as
// another rule. For example, "Salt and Pepper" may be an option of its own.
fn choose_wording(rule: Rule, content: Str, dish: Dish, splitter: Splitter) -> Wording {
  if rule.items is [:option(_)] { return :usual }
  (written, usual) = (tidy(content), usual_wording(rule, splitter.names))
  if usual == written { return :usual }

  read_back = parse_rule(usual, dish, splitter) catch _ { return :as_written(written) }
  is_same = read_back == rule or dish.is_same_rule(rule, read_back)
  if is_same { :usual } else { :as_written(written) }
}

fn parse_items(text: Str, splitter: Splitter) -> (List<Item>, Split) {
  claim if succeeds {
    result.0.size > 0 and every item in result.0 {
      if item is :option(option) { option < splitter.names.option_count() }
    }
  }

  if find_option(text, splitter.names) is some(option) {
    return ([:option(option)], Split { items: [text] })
  }

  match splitter.split(text) {
    :one_way(split) => (split.items.map(item => find_item(item, splitter.names)), split)
    :several_ways => fail Problem.ambiguous_list
    :stopped_at("") => fail Problem.no_name
    :stopped_at(piece) if after_any(piece) is not none => fail Problem.unknown_group(piece)
    :stopped_at(piece) => fail Problem.unknown_option(piece)
  }
}

// Returns none if the list doesn't say whether it needs all or one.
fn demand_of(kind: RuleKind, items: [Item], split: Split) -> Demand? {
  if kind == :excludes { return :none_of }
  has_group = items.any(item => item is :any_of(_))
  match (split.has_and, split.has_or) {
    (true, false) if not has_group => :all_of
    (false, true) => :one_of
    (false, false) if items.size == 1 => if has_group { :one_of } else { :all_of }
    else => none
  }
}

fn is_only(item: Item, option: Size, dish: Dish) -> Bool {
  match item {
    :option(other) => other == option
    :any_of(group) => dish.groups[group].options.all(other => other == option)
  }
}

// A path may pass through a group such as "Dietary needs". So if several words could be the rule's,
// it's the only one that has an option on each side, or else an option before it and a list after.
fn find_rule_word(words: [Str], splitter: Splitter) -> (Size, RuleKind) {
  var candidates = List<(Size, RuleKind)>()
  for at, word in words {
    if rule_kind(word) is some(kind) { candidates.push((at, kind)) }
  }

  if candidates is [only] { return only }

  longest = splitter.longest_item(words)
  candidates.retain(((at, _)) => at <= longest and is_option(words[..at], splitter.names))
  plain = candidates.filter(((at, _)) => is_option(words[at + 1..], splitter.names))
  if plain.size > 1 { fail Problem.bad_rule }
  if plain is [only] { return only }

  candidates.retain(((at, _)) => is_list(words[at + 1..].join(" ")))
  readable =
    candidates.filter(((at, _)) => splitter.split(words[at + 1..].join(" ")) is not :stopped_at(_))
  if readable.size > 1 { fail Problem.ambiguous_list }

  // A list that can't be read has a message of its own.
  readable.first() else candidates.first() else fail Problem.bad_rule
}

fn is_option(words: [Str], names: Names) -> Bool { not names.matches(words.join(" ")).is_empty() }

fn find_option(name: Str, names: Names) -> Size? {
  claim if succeeds and result is some(option) { option < names.option_count() }

  if key_of(name).is_empty() { fail Problem.bad_rule }
  match names.matches(name) {
    [] => none
    [option] => option
    [first, ..] => fail Problem.ambiguous_option(name, names.option(first))
  }
}

fn find_item(item: Str, names: Names) -> Item {
  claim if succeeds and result is :option(option) { option < names.option_count() }

  if find_option(item, names) is some(option) { return :option(option) }
  name = after_any(item) else panic("a split has only known items")
  match names.group_matches(name) {
    [] => panic("a split has only known groups")
    [group] => :any_of(group)
    [first, ..] => fail Problem.ambiguous_group(name, names.group(first))
  }
}
