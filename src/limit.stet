// The one kind of constraint that the search knows. Groups, clauses and questions become limits.
//
// An order is a list with a Bool for each option, which is true if it's picked.

pub type Condition = always | picked(Size) | left_out(Size)

// When the condition holds, from `least` to `most` of the options have to be picked.
pub data Limit { when: Condition, options: List<Size>, least: Int, most: Int }

pub spec fn has(order: [Bool], option: Int) -> Bool { 0 <= option < order.size and order[option] }

pub spec fn picks(order: [Bool], options: [Size]) -> Int {
  options.count(option => has(order, option))
}

pub spec fn holds(order: [Bool], condition: Condition) -> Bool {
  match condition {
    :always => true
    :picked(option) => has(order, option)
    :left_out(option) => not has(order, option)
  }
}

pub spec fn meets(order: [Bool], limit: Limit) -> Bool {
  if holds(order, limit.when) { limit.least <= picks(order, limit.options) <= limit.most }
}

pub spec fn meets_all(order: [Bool], limits: [Limit]) -> Bool {
  every limit in limits { meets(order, limit) }
}

pub fn count_picks(order: [Bool], options: [Size]) -> Size {
  claim result == picks(order, options)

  options.count(option => order[option])
}

pub fn Limit.is_met_by(self, order: [Bool]) -> Bool {
  claim result == meets(order, self)

  applies = match @when {
    :always => true
    :picked(option) => order[option]
    :left_out(option) => not order[option]
  }

  not applies or @least <= count_picks(order, @options) <= @most
}
