// Finds the fewest and the most picks that a group can really have, once the rules are counted.
import graph { UnionFind }
import ./dish { Dish, Group }
import ./limit { Limit, count_picks, picks }
import ./orders { between, find_order, is_offered, is_valid, offering }
import ./search { Searcher }

pub type Extreme = exactly(Int) | never_offered | undecided

pub spec fn offers(order: [Bool], dish: Dish, group: Group) -> Bool {
  is_valid(order, dish) and is_offered(order, group)
}

pub spec fn is_never_offered(dish: Dish, group: Group) -> Bool {
  every order: List<Bool> { not offers(order, dish, group) }
}

pub spec fn can_pick(count: Int, options: [Size], dish: Dish, group: Group) -> Bool {
  any order: List<Bool> {
    offers(order, dish, group) and picks(order, options) == count
  }
}

pub spec fn is_floor(count: Int, options: [Size], dish: Dish, group: Group) -> Bool {
  every order: List<Bool> {
    if offers(order, dish, group) { picks(order, options) >= count }
  }
}

pub spec fn is_ceiling(count: Int, options: [Size], dish: Dish, group: Group) -> Bool {
  every order: List<Bool> {
    if offers(order, dish, group) { picks(order, options) <= count }
  }
}

pub spec fn is_fewest(extreme: Extreme, dish: Dish, group: Group) -> Bool {
  match extreme {
    :exactly(count) =>
      can_pick(count, group.options, dish, group) and is_floor(count, group.options, dish, group)
    :never_offered => is_never_offered(dish, group)
    :undecided => true
  }
}

pub spec fn is_most(extreme: Extreme, dish: Dish, group: Group) -> Bool {
  match extreme {
    :exactly(count) =>
      can_pick(count, group.options, dish, group) and is_ceiling(count, group.options, dish, group)
    :never_offered => is_never_offered(dish, group)
    :undecided => true
  }
}

pub fn fewest_picks(edit searcher: Searcher, dish: Dish, group: Group) -> Extreme {
  proved require dish.groups.has(group)
  claim is_fewest(result, dish, group)

  var fewest: Int = match find_order(edit searcher, dish, [offering(group)]) {
    :found(order) => count_picks(order, group.options)
    :no_order => return :never_offered
    :gave_up => return :undecided
  }

  // The search is slow to see that two limits on the same options disagree, so it's never asked to
  // go past the group's own.
  while fewest > group.least {
    invariant can_pick(fewest, group.options, dish, group)

    fewer = between(0, fewest - 1, group.options)
    match find_order(edit searcher, dish, [offering(group), fewer]) {
      :found(order) => fewest = count_picks(order, group.options)
      :no_order => return :exactly(fewest)
      :gave_up => return :undecided
    }
  }

  :exactly(fewest)
}

// Showing that no order has one more pick takes time that's exponential in the number of rules
// that matter. So this finds the most for each cluster of linked options alone, and adds those up
// to a ceiling, which is usually the answer.
pub fn most_picks(edit searcher: Searcher, dish: Dish, group: Group) -> Extreme {
  proved require dish.groups.has(group)
  claim is_most(result, dish, group)

  start = match find_order(edit searcher, dish, [offering(group)]) {
    :found(order) => order
    :no_order => return :never_offered
    :gave_up => return :undecided
  }

  labels = cluster_labels(dish, group)
  allowed = group.most else group.options.size
  var rest = copy group.options, ceiling = 0, best_case: List<Limit> = [offering(group)]
  while not rest.is_empty() {
    invariant every order: List<Bool> {
      if offers(order, dish, group) { picks(order, group.options) <= ceiling + picks(order, rest) }
    }

    cluster = take_cluster(edit rest, labels)
    most = climb(edit searcher, dish, group, cluster, start, min(cluster.size, allowed))
      else return :undecided
    best_case.push(between(min(most, allowed - ceiling), most, cluster))
    ceiling += most
  }

  ceiling = min(ceiling, allowed)
  best = if find_order(edit searcher, dish, best_case) is :found(order) { order } else { start }
  :exactly(climb(edit searcher, dish, group, group.options, best, ceiling) else return :undecided)
}

// Asks for more of `options` than `start` has, until there's no such order. Returns none if the
// search gives up.
fn climb(
  edit searcher: Searcher,
  dish: Dish,
  group: Group,
  options: [Size],
  start: List<Bool>,
  ceiling: Int,
) -> Int? {
  proved require offers(start, dish, group) and is_ceiling(ceiling, options, dish, group)
  claim if result is some(most) {
    can_pick(most, options, dish, group) and is_ceiling(most, options, dish, group)
  }

  var most: Int = count_picks(start, options)
  while most < ceiling {
    match find_order(edit searcher, dish, [offering(group), between(most + 1, ceiling, options)]) {
      :found(order) => most = count_picks(order, options)
      :no_order => return most
      :gave_up => return none
    }
  }

  most
}

// Removes and returns the options that have the same label as the first.
fn take_cluster(edit options: List<Size>, labels: [Size]) -> List<Size> {
  claim every order: List<Bool> {
    picks(order, old options) == picks(order, result) + picks(order, options)
  }

  label = labels[options[0]]
  cluster = options.filter(option => labels[option] == label)
  options.retain(option => labels[option] != label)
  cluster
}

// Gives two options the same label if rules or other groups link them. A wrong label can only slow
// the search down.
fn cluster_labels(dish: Dish, group: Group) -> List<Size> {
  var links = UnionFind.new()
  for clause in dish.clauses {
    for target in clause.targets { _ = links.union(clause.subject, target) }
  }

  for other in dish.groups {
    if other == group { continue }
    for option in other.options { _ = links.union(option, other.owner else other.options[0]) }
  }

  links.labels(dish.options.size)
}
