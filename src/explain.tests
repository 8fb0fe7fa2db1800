import ./model
import ./orders { including, without }
import ./parse { parse }

fn explained(dish: Dish, question: Limit, steps: Int = 1_000_000) -> Explanation {
  var searcher = Searcher.new(dish.options.size, steps)
  explain(edit searcher, dish, [question])
}

const ramen = """
  Dish: Ramen
  Broth: pick 1
    Miso
    Shio
  Toppings: pick any
    Truffle
    Nori
    Egg
  Sold out: pick 0
    Crab
  Truffle needs Miso
  Egg needs Miso
  Truffle needs Shio
  Miso needs Nori
  Shio needs Nori
  Crab needs Truffle
  """

test "only the rules and limits that matter are blamed" {
  expect explained(parse(ramen), including(2))
    == Explanation { reasons: [[:clause(0), :clause(2), :group(0)]], is_complete: true }
  expect explained(parse(ramen), without(3)).reasons == [[:clause(3), :clause(4), :group(0)]]
}

test "no rule is blamed for what a group's limits do alone" {
  expect explained(parse(ramen), including(5)).reasons == [[:group(2)]]
}

test "separate reasons are all given" {
  dish = parse("{ramen}\nTruffle needs Egg\nEgg excludes Truffle")
  expect explained(dish, including(2)).reasons
    == [[:clause(6), :clause(7)], [:clause(0), :clause(2), :group(0)]]
}

test "an explanation that ran out of steps says so" {
  expect not explained(parse(ramen), including(2), steps: each(0, 100, 1000)).is_complete
}

test "a rule that plays no part is only kept with a warning" (steps: u16) {
  explanation = explained(parse(ramen), including(2), steps / 8)
  rules = explanation.reasons[0].filter(cause => cause is :clause(_))
  expect explanation.has_spare_clauses or rules == [:clause(0), :clause(2)]
}

test "each reason is enough, has nothing to spare, and no further one is left" (seed: u32) {
  dish = model.random_dish(seed, max_options: 7)
  all_groups = List.filled_by(dish.groups.size, at => Cause.group(at))
  all_rules = List.filled_by(dish.clauses.size, at => Cause.clause(at))
  for option in 0..dish.options.size {
    for is_picked in [true, false] {
      if can_order(dish, all_rules + all_groups, option, is_picked) { continue }
      explanation = explained(dish, if is_picked { including(option) } else { without(option) })
      expect explanation.is_complete
      for reason in explanation.reasons {
        expect not can_order(dish, reason, option, is_picked)
        for spared in reason {
          expect can_order(dish, reason.filter(cause => cause != spared), option, is_picked)
        }
      }

      innocent = all_rules.filter(rule => not explanation.reasons.any(reason => reason.has(rule)))
      expect can_order(dish, innocent + all_groups, option, is_picked)
        == can_order(dish, all_groups, option, is_picked)
    }
  }
}

fn can_order(dish: Dish, causes: [Cause], option: Size, is_picked: Bool) -> Bool {
  model.valid_orders(model.relaxed(dish, causes)).any(order => order.has(option) == is_picked)
}
