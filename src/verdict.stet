// Tests one option of a dish.
import ./dish { Dish }
import ./limit { has }
import ./orders { find_order, including, is_offered, is_valid, offering, without }
import ./search { Searcher }

pub type Verdict =
  | free         // It can be taken, and it can be left when it's offered.
  | impossible   // No valid order has it.
  | unavoidable  // Every valid order has it.
  | implied      // It can only be avoided by avoiding the option that it's nested in.
  | undecided    // The search reached its limit.

pub spec fn is_true_of(verdict: Verdict, dish: Dish, option: Size) -> Bool {
  if option >= dish.options.size or dish.options[option].group >= dish.groups.size { return false }
  group = dish.groups[dish.options[option].group]
  can_take = any order: List<Bool> { is_valid(order, dish) and has(order, option) }
  can_avoid = any order: List<Bool> { is_valid(order, dish) and not has(order, option) }
  can_decline = any order: List<Bool> {
    is_valid(order, dish) and is_offered(order, group) and not has(order, option)
  }

  match verdict {
    :free => can_take and can_decline
    :impossible => not can_take
    :unavoidable => can_take and not can_avoid
    :implied => can_take and can_avoid and not can_decline
    :undecided => true
  }
}

pub fn judge(edit searcher: Searcher, dish: Dish, option: Size) -> Verdict {
  claim is_true_of(result, dish, option)

  group = dish.groups[dish.options[option].group]
  match find_order(edit searcher, dish, [including(option)]) {
    :found(_) => {}
    :no_order => return :impossible
    :gave_up => return :undecided
  }

  match find_order(edit searcher, dish, [offering(group), without(option)]) {
    :found(_) => return :free
    :no_order => if group.owner is none { return :unavoidable }
    :gave_up => return :undecided
  }

  match find_order(edit searcher, dish, [without(option)]) {
    :found(_) => :implied
    :no_order => :unavoidable
    :gave_up => :undecided
  }
}
