// What a valid order of a dish is, and how to ask the search for one.
import ./dish { Rule, is_target, Dish, Group, Clause, is_consistent }
import ./limit { Condition, Limit, has, holds, meets, meets_all, picks }
import ./search { Answer, Searcher }

pub spec fn is_offered(order: [Bool], group: Group) -> Bool {
  if group.owner is some(owner) { has(order, owner) }
}

// Nothing is picked from a group that isn't offered.
pub spec fn is_nested(order: [Bool], group: Group) -> Bool {
  is_offered(order, group) or picks(order, group.options) == 0
}

pub spec fn is_within_limits(order: [Bool], group: Group) -> Bool {
  count = picks(order, group.options)
  if is_offered(order, group) {
    count >= group.least and if group.most is some(most) { count <= most }
  }
}

pub spec fn obeys(order: [Bool], clause: Clause) -> Bool {
  if has(order, clause.subject) {
    match clause.kind {
      :needs => picks(order, clause.targets) > 0
      :excludes => picks(order, clause.targets) == 0
    }
  }
}

pub spec fn is_valid(order: [Bool], dish: Dish) -> Bool {
  (every group in dish.groups { is_nested(order, group) and is_within_limits(order, group) })
    and every clause in dish.clauses { obeys(order, clause) }
}

// This is README.md's table of rules.
spec fn is_allowed_by(order: [Bool], rule: Rule, groups: [Group]) -> Bool {
  has_one = any option: Size { is_target(option, rule, groups) and has(order, option) }
  lacks_one = any option: Size { is_target(option, rule, groups) and not has(order, option) }
  if has(order, rule.subject) {
    match rule.demand {
      :all_of => not lacks_one
      :one_of => has_one
      :none_of => not has_one
    }
  }
}

// The solver only sees clauses, so all that it says of valid orders rests on this.
pub proof fn clauses_allow_what_rules_do(order: [Bool], dish: Dish) {
  require is_consistent(dish)
  claim (every clause in dish.clauses { obeys(order, clause) })
    == every rule in dish.rules { is_allowed_by(order, rule, dish.groups) }
}

// Validity goes by each group's list of options, and verdicts go by each option's own group. If
// those disagreed, an order could have "Hot" without the "Miso" that it's nested in.
pub proof fn nothing_is_picked_without_its_parent(order: [Bool], dish: Dish, option: Size) {
  require is_consistent(dish) and option < dish.options.size
  require is_valid(order, dish) and has(order, option)
  claim if dish.parent(option) is some(parent) { has(order, parent) }
}

// A clause or a group's limits, by its position in the dish.
pub type Cause = clause(Size) | group(Size)

pub spec fn is_part_of(cause: Cause, dish: Dish) -> Bool {
  match cause {
    :clause(at) => at < dish.clauses.size
    :group(at) => at < dish.groups.size
  }
}

pub spec fn respects(order: [Bool], dish: Dish, cause: Cause) -> Bool {
  match cause {
    :clause(at) => at < dish.clauses.size and obeys(order, dish.clauses[at])
    :group(at) => at < dish.groups.size and is_within_limits(order, dish.groups[at])
  }
}

// Whether the order would be valid if `causes` were the dish's only clauses and limits.
pub spec fn is_valid_under(order: [Bool], dish: Dish, causes: [Cause]) -> Bool {
  (every group in dish.groups { is_nested(order, group) })
    and every cause in causes { respects(order, dish, cause) }
}

// Whether the order would be valid if the dish kept all of its groups' limits, but only those of
// its clauses that are in `causes` and aren't `dropped`.
pub spec fn is_valid_without(order: [Bool], dish: Dish, causes: [Cause], dropped: Cause) -> Bool {
  (every group in dish.groups { is_nested(order, group) and is_within_limits(order, group) })
    and every cause in causes {
      cause == dropped or cause is :group(_) or respects(order, dish, cause)
    }
}

// Looks for a valid order that also meets the limits in `question`.
pub fn find_order(edit searcher: Searcher, dish: Dish, question: [Limit]) -> Answer {
  claim if result is :found(order) { is_valid(order, dish) and meets_all(order, question) }
  claim if result is :no_order {
    every order: List<Bool> { not (is_valid(order, dish) and meets_all(order, question)) }
  }

  if not pay_for_setup(edit searcher, dish) { return :gave_up }
  var limits = copy question
  limits.reserve(dish.clauses.size + 2 * dish.groups.size)
  for clause in dish.clauses { limits.push(clause_limit(clause)) }
  for group in dish.groups { limits.push(group_limit(group)) }
  for group in dish.groups { limits.push(nesting_limit(group)) }
  searcher.search(limits)
}

// Does the same, as if `causes` were the dish's only clauses and limits.
pub fn find_order_under(
  edit searcher: Searcher,
  dish: Dish,
  causes: [Cause],
  question: [Limit],
) -> Answer {
  claim if result is :found(order) {
    is_valid_under(order, dish, causes) and meets_all(order, question)
  }

  claim if result is :no_order {
    every order: List<Bool> {
      not (is_valid_under(order, dish, causes) and meets_all(order, question))
    }
  }

  if not pay_for_setup(edit searcher, dish) { return :gave_up }
  var limits = copy question
  limits.append(causes.map(cause => match cause {
    :clause(at) => clause_limit(dish.clauses[at])
    :group(at) => group_limit(dish.groups[at])
  }))

  limits.append(dish.groups.map(nesting_limit))
  searcher.search(limits)
}

// Making a limit allocates, which takes about as long as ten steps of the search. A clause's
// further targets take a step each, and are only counted once there are steps enough to look at
// them.
fn pay_for_setup(edit searcher: Searcher, dish: Dish) -> Bool {
  searcher.spend(dish.options.size + 10 * (2 * dish.groups.size + dish.clauses.size))
    and searcher.spend(dish.clauses.sum(clause => clause.targets.size - 1))
}

fn clause_limit(clause: Clause) -> Limit {
  claim every order: List<Bool> { meets(order, result) == obeys(order, clause) }

  (least, most) = if clause.kind == :needs { (1, clause.targets.size) } else { (0, 0) }
  Limit { when: :picked(clause.subject), options: clause.targets, least, most }
}

fn group_limit(group: Group) -> Limit {
  claim every order: List<Bool> { meets(order, result) == is_within_limits(order, group) }

  Limit {
    when: if group.owner is some(owner) { :picked(owner) } else { :always },
    options: group.options,
    least: group.least,
    most: group.most else group.options.size,
  }
}

fn nesting_limit(group: Group) -> Limit {
  claim every order: List<Bool> { meets(order, result) == is_nested(order, group) }

  owner = group.owner else return no_limit()
  Limit { when: :left_out(owner), options: group.options, least: 0, most: 0 }
}

// Every order meets this, since it always has 0 picks from an empty list.
fn no_limit() -> Limit {
  claim every order: List<Bool> { meets(order, result) }

  between(0, 0, [])
}

// The rest of this module makes the limits for questions.

pub fn between(least: Int, most: Int, options: [Size]) -> Limit {
  Limit { when: :always, options, least, most }
}

pub fn including(option: Size) -> Limit {
  claim every order: List<Bool> { meets(order, result) == has(order, option) }

  between(1, 1, [option])
}

pub fn without(option: Size) -> Limit {
  claim every order: List<Bool> { meets(order, result) == not has(order, option) }

  between(0, 0, [option])
}

pub fn offering(group: Group) -> Limit {
  claim every order: List<Bool> { meets(order, result) == is_offered(order, group) }

  if group.owner is some(owner) { including(owner) } else { no_limit() }
}
