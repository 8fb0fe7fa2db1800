// Finds the rules and group limits that are to blame when no valid order answers a question.
import ./dish { Dish }
import ./limit { Limit, meets_all }
import ./orders {
  Cause, find_order_under, is_part_of, is_valid, is_valid_under, is_valid_without, respects,
}
import ./search { Searcher }

// Each reason is enough by itself, and no two share a rule. If the explanation is complete, no
// reason has a cause to spare, and no other rules make a further reason.
pub data Explanation {
  reasons: List<List<Cause>>,
  is_complete: Bool,
  has_spare_rules: Bool = false,  // The last reason may have rules that play no part.
}

pub spec fn rules_out(causes: [Cause], dish: Dish, question: [Limit]) -> Bool {
  every order: List<Bool> {
    not (is_valid_under(order, dish, causes) and meets_all(order, question))
  }
}

// Whether the reason at this position is said to have no rule to spare.
pub spec fn Explanation.is_firm(self, index: Int) -> Bool {
  not @has_spare_rules or index < @reasons.size - 1
}

// Whether dropping any one of the reason's rules would let an order answer the question.
pub spec fn needs_every_rule(reason: [Cause], dish: Dish, question: [Limit]) -> Bool {
  every cause in reason {
    if cause is :rule(_) {
      any order: List<Bool> {
        is_valid_without(order, dish, reason, cause) and meets_all(order, question)
      }
    }
  }
}

// One trial may use this fraction of the steps that are left, so a hard one doesn't starve the
// rest.
const trial_shares = 4

pub fn explain(edit searcher: Searcher, dish: Dish, question: [Limit]) -> Explanation {
  proved require every order: List<Bool> {
    not (is_valid(order, dish) and meets_all(order, question))
  }

  claim not result.reasons.is_empty()
  claim not (result.is_complete and result.has_spare_rules)
  claim every reason in result.reasons { rules_out(reason, dish, question) }
  claim every reason in result.reasons {
    every cause in reason { is_part_of(cause, dish) }
  }

  claim every index, reason in result.reasons {
    if result.is_firm(index) { needs_every_rule(reason, dish, question) }
  }

  all_groups = List.filled_by(dish.groups.size, at => Cause.group(at))
  var suspects = List.filled_by(dish.rules.size, at => Cause.rule(at))
  var explanation = Explanation { reasons: [], is_complete: true }
  loop {
    // The rules that no reason has yet are still enough to make another.
    invariant rules_out(suspects + all_groups, dish, question)
    invariant every cause in suspects + all_groups { is_part_of(cause, dish) }

    // Rules are cleared first, so that none is blamed for what the groups' limits do alone.
    (rules, has_least_rules) = shrink(edit searcher, dish, question, suspects, all_groups)
    (groups, has_least_groups) = shrink(edit searcher, dish, question, all_groups, rules)
    prove if has_least_rules { needs_every_rule(rules + groups, dish, question) }
    explanation.reasons.push(rules + groups)
    explanation.is_complete = has_least_rules and has_least_groups
    explanation.has_spare_rules = not has_least_rules
    if rules.is_empty() or not explanation.is_complete { return explanation }

    suspects.retain(rule => not rules.has(rule))
    match find_order_under(edit searcher, dish, copy suspects + copy all_groups, question) {
      :found(_) => return explanation
      :gave_up => return Explanation { ..explanation, is_complete: false }
      :no_order => {}
    }
  }
}

// Whether an order answers the question once `suspect` is dropped from `kept`.
spec fn is_needed(
  suspect: Cause,
  kept: [Cause],
  fixed: [Cause],
  dish: Dish,
  question: [Limit],
) -> Bool {
  any order: List<Bool> {
    is_valid_under(order, dish, fixed)
      and (every cause in kept { cause == suspect or respects(order, dish, cause) })
      and meets_all(order, question)
  }
}

// Drops the suspects that aren't needed beside `fixed`, in ever smaller batches. Also returns
// whether each one that's left was shown to be needed.
fn shrink(
  edit searcher: Searcher,
  dish: Dish,
  question: [Limit],
  suspects: [Cause],
  fixed: [Cause],
) -> (List<Cause>, Bool) {
  proved require rules_out(suspects + fixed, dish, question)
  claim rules_out(result.0 + fixed, dish, question)
  claim every cause in result.0 { suspects.has(cause) }
  claim if result.1 {
    every cause in result.0 { is_needed(cause, result.0, fixed, dish, question) }
  }

  var kept = copy suspects, batch: Int = max(suspects.size, 1)
  loop {
    var at = 0, is_settled = true
    while at < kept.size {
      invariant if batch == 1 and is_settled {
        at <= kept.size and every i in 0..at { is_needed(kept[i], kept, fixed, dish, question) }
      }

      // Making a trial costs steps too, so that this loop ends soon after they run out.
      if not searcher.spend(kept.size + fixed.size) { return (kept, false) }
      trial = kept[..at] + kept[min(at + batch, kept.size)..]
      answer = searcher.with_share(
        trial_shares,
        share => find_order_under(edit share, dish, trial + fixed, question),
      )
      if answer is :no_order { kept = trial } else { at += batch }
      if answer is :gave_up { is_settled = false }
    }

    if batch == 1 { return (kept, is_settled) }
    batch = batch.ceil_div(2)
  }
}
