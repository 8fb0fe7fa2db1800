// Small random dishes, and a slow model that tries every order. It calls none of the solver's code.
import random
import ./dish { Demand, Dish, Group, Item, Option, Rule }
import ./extremes { Extreme }
import ./orders { Cause }
import ./verdict { Verdict }

// Returns a dish with at most `max_options` options, which are called o0, o1 and so on.
pub fn random_dish(seed: u32, max_options: Int = 9) -> Dish {
  var rng = random.new(seed), dish = Dish { name: "Random" }
  size = rng.between(2, max_options)
  while dish.options.size < size { add_random_group(edit dish, edit rng, none, size) }
  for _ in 0..rng.below(size) { dish.add_rule(random_rule(dish, edit rng)) }
  dish
}

// Most rules name one option. The others may have groups, and may reach an option twice.
fn random_rule(dish: Dish, edit rng: random.Rng) -> Rule {
  subject = Size(rng.below(dish.options.size))
  others = List.filled_by(dish.options.size, at => Size(at)).filter(option => option != subject)
  is_plain = rng.chance(0.6)
  var demand = Demand.all[rng.below(Demand.all.size)]
  items = List.filled_by(if is_plain { 1 } else { rng.between(1, 3) }, _ => {
    option = others[rng.below(others.size)]
    is_group = not is_plain and demand != :all_of and rng.chance(0.3)
    if is_group { Item.any_of(dish.options[option].group) } else { Item.option(option) }
  })

  if items is [:option(_)] {
    demand = if rng.chance(0.5) { :all_of } else { :none_of }
  }

  Rule { subject, demand, items }
}

fn add_random_group(edit dish: Dish, edit rng: random.Rng, owner: Size?, size: Int) {
  group = dish.groups.size
  dish.groups.push(Group { name: "g{group}", owner, options: [], least: 0, most: none })
  for _ in 0..rng.between(1, 6) {
    if dish.options.size == size { break }
    option = dish.options.size
    dish.options.push(Option { name: "o{option}", group })
    dish.groups[group].options.push(option)
    while dish.options.size < size and rng.chance(0.2) {
      add_random_group(edit dish, edit rng, option, size)
    }
  }

  least = min(dish.groups[group].options.size, [0, 0, 1, 1, 2][rng.below(5)])
  dish.groups[group].least = least
  if rng.chance(0.6) { dish.groups[group].most = least + rng.below(3) }
}

// Returns each valid order, as the set of options that it picks.
pub fn valid_orders(dish: Dish) -> List<Set<Int>> {
  var orders = List<Set<Int>>()
  for bits in 0..(1 << dish.options.size) {
    var order = Set<Int>()
    for option in 0..dish.options.size {
      if ((bits >> option) & 1) == 1 { order.add(option) }
    }

    if can_be_ordered(dish, order) { orders.push(order) }
  }

  orders
}

fn can_be_ordered(dish: Dish, order: Set<Int>) -> Bool {
  for group in dish.groups {
    count = group.options.count(option => order.has(option))
    if not offers(order, group) {
      if count > 0 { return false }
    } else if count < group.least or (group.most is some(most) and count > most) {
      return false
    }
  }

  dish.rules.all(
    rule => not order.has(rule.subject) or match rule.demand {
      :all_of => options_of(rule, dish).all(option => order.has(option))
      :one_of => options_of(rule, dish).any(option => order.has(option))
      :none_of => not options_of(rule, dish).any(option => order.has(option))
    }
  )
}

// Returns the options on the rule's right side.
pub fn options_of(rule: Rule, dish: Dish) -> List<Size> {
  var options = List<Size>()
  for item in rule.items {
    for at, option in dish.options {
      is_named = item == :option(at) or (item == :any_of(option.group) and at != rule.subject)
      if is_named { options.push_unique(at) }
    }
  }

  options
}

pub fn offers(order: Set<Int>, group: Group) -> Bool { order.has(group.owner else return true) }

pub fn true_verdicts(dish: Dish) -> List<Verdict> {
  orders = valid_orders(dish)
  List.filled_by(dish.options.size, option => {
    group = dish.groups[dish.options[option].group]
    having = orders.count(order => order.has(option))
    if having == 0 { return :impossible }
    if having == orders.size { return :unavoidable }
    if having == orders.count(order => offers(order, group)) { :implied } else { :free }
  })
}

// Whether the order is as the option's verdict says that every valid one is.
pub fn bears_out(order: Set<Int>, verdict: Verdict, dish: Dish, option: Size) -> Bool {
  match verdict {
    :impossible => not order.has(option)
    :unavoidable => order.has(option)
    :implied => order.has(option) == offers(order, dish.groups[dish.options[option].group])
    :free | :undecided => false
  }
}

// Returns the fewest and the most picks of each group.
pub fn true_extremes(dish: Dish) -> List<(Extreme, Extreme)> {
  orders = valid_orders(dish)
  dish.groups.map(group => {
    counts = orders
      .filter(order => offers(order, group))
      .map(order => group.options.count(option => order.has(option)))
    fewest = counts.min() else return (:never_offered, :never_offered)
    (:exactly(fewest), :exactly(counts.max() else fewest))
  })
}

// Returns the rule as separate rules, one for each part that's blamed by itself.
pub fn written_out(rule: Rule, dish: Dish) -> List<Rule> {
  if rule.demand == :one_of { return [rule] }
  options_of(rule, dish).map(option => Rule { ..rule, items: [:option(option)] })
}

// Returns a rule for each of the dish's clauses.
pub fn separate_rules(dish: Dish) -> List<Rule> {
  dish.rules.flat_map(rule => written_out(rule, dish))
}

pub fn with_rules(dish: Dish, rules: [Rule]) -> Dish {
  var other = Dish { name: dish.name, options: dish.options, groups: dish.groups }
  for rule in rules { other.add_rule(rule) }
  other
}

// Returns the dish with no rules or limits but these.
pub fn relaxed(dish: Dish, causes: [Cause]) -> Dish {
  var loose = with_rules(dish, [])
  for at, rule in separate_rules(dish) {
    if causes.has(:clause(at)) { loose.add_rule(rule) }
  }

  for at, group in dish.groups {
    if not causes.has(:group(at)) { loose.groups[at] = Group { ..group, least: 0, most: none } }
  }

  loose
}

// Returns the file for a dish that can't be ordered, since each of its bowls needs a different
// sauce and there's one too few. This search takes exponential time to see that.
pub fn too_few_sauces(sauces: Int) -> Text {
  var text = "Dish: Tasting tray\n"
  for bowl in 0..=sauces {
    text += "Bowl {bowl}: pick 1\n"
    for sauce in 0..sauces { text += " s{sauce}b{bowl}\n" }
    for sauce in 0..sauces {
      for earlier in 0..bowl { text += "s{sauce}b{bowl} excludes s{sauce}b{earlier}\n" }
    }
  }

  text
}

// Returns a larger random dish, whose names have very different lengths.
pub fn wordy_dish(seed: u32) -> Dish {
  var rng = random.new(seed), dish = random_dish(seed, max_options: 30)
  suffixes = ["", "", " with a few more words after it", "WWWWWWWWWWWWWWWWWWWWWWWWWWWW"]
  dish.name += suffixes[rng.below(4)]
  for edit group in dish.groups { group.name += suffixes[rng.below(4)] }
  for edit option in dish.options { option.name += suffixes[rng.below(4)] }
  dish
}

// Returns a larger random dish whose names are awkward, and are often shared by different groups
// and options.
pub fn namesake_dish(seed: u32) -> Dish {
  var rng = random.new(seed), dish = random_dish(seed, max_options: 20)
  var names: List<Text> = ["Large", "Size", "#1 Combo", "Hot: very", "Crème brûlée", "<b & \"c\""]
  for at, group in copy dish.groups {
    rng.shuffle(edit names)
    for place, option in group.options { dish.options[option].name = names[place] }

    name = ["Size", "Large", "Step 1: base", "Dietary needs", "Excludes nuts"][rng.below(5)]
    if not dish.groups.any(other => other.owner == group.owner and other.name == name) {
      dish.groups[at].name = name
    }
  }

  dish
}

// Returns a larger random dish whose names are made of the format's own words and signs, in any way
// that it allows.
pub fn jargon_dish(seed: u32) -> Dish {
  var rng = random.new(seed), dish = random_dish(seed, max_options: 20)
  jargon = "Dish: : :pick pick Pick 1 to any needs excludes #1".words().list()
  for edit group in dish.groups {
    var words = List.filled_by(rng.below(5), _ => copy jargon[rng.below(jargon.size)])
    words.insert(rng.between(0, words.size), group.name)
    group.name = words.join(" ")
  }

  endings = ["", ":", " pick 1", ": pickles", ": pick 1: mild"]
  for edit option in dish.options { option.name += endings[rng.below(endings.size)] }
  dish
}
