// A dish, as the menu staff set it up. Options and groups are named by their positions in its
// lists.

// Options and groups are in the order of the file, so each comes before all that's nested in it.
pub data Dish {
  name: Text,
  options: List<Option> = [],
  groups: List<Group> = [],
  rules: List<Rule> = [],
  clauses: List<Clause> = [],  // `add_rule` keeps these in step with the rules.
}

pub data Option { name: Text, group: Size }

pub data Group {
  name: Text,
  owner: Size?,  // The option that this group is offered with, or none if it's always offered.
  options: List<Size>,
  least: Size,
  most: Size?,  // This is none if there's no upper limit.
}

pub type RuleKind = needs | excludes

// How many of a rule's targets an order with its subject has to have.
pub table Demand | kind: RuleKind {
  all_of         | :needs
  one_of         | :needs
  none_of        | :excludes
}

pub type Item = option(Size) | any_of(group: Size)

// How the diagram words a rule. It's as written only if the usual wording would be misread.
pub type Wording = usual | as_written(Text)

pub data Rule { subject: Size, demand: Demand, items: List<Item>, wording: Wording = :usual }

// A part of a rule that's solved and blamed by itself. An order with the subject needs at least one
// of the targets, or excludes them all.
pub data Clause { rule: Size, subject: Size, kind: RuleKind, targets: List<Size> }

// Whether the dish's options, groups, owners, rules and clauses agree with each other.
pub spec fn is_consistent(dish: Dish) -> Bool {
  dish.groups.size > 0
    and is_tree(dish.options, dish.groups)
    and (every group in dish.groups { has_enough_options(group) })
    and (every rule in dish.rules { links_others(rule, dish.options.size, dish.groups) })
    and are_clauses_of(dish.clauses, dish.rules, dish.groups)
}

// Each option is listed once, by the group that it says it's in and by no other. A group's owner is
// in an earlier group, so nothing is nested in itself.
pub spec fn is_tree(options: [Option], groups: [Group]) -> Bool {
  (every at, option in options {
    option.group < groups.size and groups[option.group].options.has(at)
  })
    and every at, group in groups {
      (every option in group.options { option < options.size and options[option].group == at })
        and (every i in 1..group.options.size { group.options[i - 1] < group.options[i] })
        and (if group.owner is some(owner) { owner < options.size and options[owner].group < at })
        and if group.most is some(most) { group.least <= most }
    }
}

pub spec fn has_enough_options(group: Group) -> Bool { group.options.size >= max(group.least, 1) }

// The rule has an item, and each stands for an option of the dish that isn't the subject.
pub spec fn links_others(rule: Rule, option_count: Int, groups: [Group]) -> Bool {
  rule.subject < option_count and rule.items.size > 0 and every item in rule.items {
    match item {
      :option(option) => option < option_count and option != rule.subject
      :any_of(group) => group < groups.size
        and any option in groups[group].options { option != rule.subject }
    }
  }
}

spec fn stands_for(item: Item, groups: [Group], option: Size) -> Bool {
  match item {
    :option(named) => named == option
    :any_of(group) => group < groups.size and groups[group].options.has(option)
  }
}

pub spec fn is_target(option: Size, rule: Rule, groups: [Group]) -> Bool {
  option != rule.subject and any item in rule.items { stands_for(item, groups, option) }
}

// The clause is the whole of a rule that needs one of its targets, or one branch of any other.
pub spec fn is_clause_of(clause: Clause, rule: Rule, groups: [Group]) -> Bool {
  clause.subject == rule.subject
    and clause.kind == rule.demand.kind
    and (every option in clause.targets { is_target(option, rule, groups) })
    and if rule.demand == :one_of {
      every option: Size {
        if is_target(option, rule, groups) { clause.targets.has(option) }
      }
    } else {
      clause.targets.size == 1
    }
}

// Each clause is part of its rule, and no rule has a target that its clauses leave out.
pub spec fn are_clauses_of(clauses: [Clause], rules: [Rule], groups: [Group]) -> Bool {
  (every clause in clauses {
    clause.rule < rules.size and is_clause_of(clause, rules[clause.rule], groups)
  })
    and every at, rule in rules {
      every option: Size {
        if is_target(option, rule, groups) { has_branch(clauses, at, option) }
      }
    }
}

pub spec fn has_branch(clauses: [Clause], rule: Int, option: Size) -> Bool {
  any clause in clauses { clause.rule == rule and clause.targets.has(option) }
}

// Returns each option that the rule's items stand for, once, in the order that they're written.
pub fn Dish.targets(self, rule: Rule) -> List<Size> {
  claim every option: Size { result.has(option) == is_target(option, rule, @groups) }

  var reached = Set<Size>(), groups_seen = Set<Size>()
  for at, item in rule.items {
    invariant every option in reached { option == rule.subject or is_target(option, rule, @groups) }
    invariant every group in groups_seen {
      group < @groups.size and every option in @groups[group].options { reached.has(option) }
    }

    invariant every done in rule.items[..at] {
      every option: Size {
        if stands_for(done, @groups, option) { reached.has(option) }
      }
    }

    match item {
      :option(option) => reached.add(option)
      :any_of(group) => if groups_seen.add(group) { reached.extend(@groups[group].options) }
    }
  }

  reached.keys().filter(option => option != rule.subject)
}

// Whether the rule needs just one of several options.
pub fn Dish.is_choice(self, rule: Rule) -> Bool {
  rule.demand == :one_of and @targets(rule).size > 1
}

pub fn Dish.has_choice(self) -> Bool { @rules.any(rule => @is_choice(rule)) }

// Whether the rule excludes several options. Its link then starts with a circle, and the key says
// why.
pub fn Dish.is_branching_exclusion(self, rule: Rule) -> Bool {
  rule.demand == :none_of and @targets(rule).size > 1
}

// Whether the rules ask the same of the same options, however their items name them.
pub fn Dish.is_same_rule(self, rule: Rule, other: Rule) -> Bool {
  rule.subject == other.subject
    and rule.demand.kind == other.demand.kind
    and @is_choice(rule) == @is_choice(other)
    and Set.of(@targets(rule)) == Set.of(@targets(other))
}

// A rule that needs one of its targets is a single clause. Any other has a clause for each.
pub fn Dish.add_rule(edit self, take rule: Rule) {
  proved require are_clauses_of(@clauses, @rules, @groups)
  claim @rules == old @rules + [old rule] and are_clauses_of(@clauses, @rules, @groups)

  whole = Clause {
    rule: @rules.size,
    subject: rule.subject,
    kind: rule.demand.kind,
    targets: @targets(rule),
  }

  if rule.demand == :one_of {
    @clauses.push(whole)
  } else {
    for target in whole.targets { @clauses.push(Clause { ..whole, targets: [target] }) }
  }

  @rules.push(rule)
}

// Returns the option that `option` is nested in.
pub fn Dish.parent(self, option: Size) -> Size? { @groups[@options[option].group].owner }

// Returns the most picks that the group would allow if there were no rules.
pub fn Group.most_as_written(self) -> Size { min(@most else @options.size, @options.size) }

// Returns the group's limits in the words of a dish's file.
pub fn Group.limits_text(self) -> Text {
  match (@least, @most) {
    (0, none) => "pick any"
    (least, none) => "pick at least {least}"
    (least, some(most)) if least == most => "pick {least}"
    (0, some(most)) => "pick up to {most}"
    (least, some(most)) => "pick {least} to {most}"
  }
}
