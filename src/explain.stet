// Finds the clauses and group limits that are to blame when no valid order answers a question.
import ./dish { Dish }
import ./limit { Limit, meets_all }
import ./orders {
  Cause, find_order_under, is_part_of, is_valid, is_valid_under, is_valid_without, respects,
}
import ./search { Searcher }

// Each reason is enough by itself, and no two share a clause. If the explanation is complete, no
// reason has a cause to spare, and no other clauses make a further reason.
pub data Explanation {
  reasons: List<List<Cause>>,
  is_complete: Bool,
  has_spare_clauses: Bool = false,  // The last reason may have clauses that play no part.
}

pub spec fn rules_out(causes: [Cause], dish: Dish, question: [Limit]) -> Bool {
  every order: List<Bool> {
    not (is_valid_under(order, dish, causes) and meets_all(order, question))
  }
}

// Whether the reason at this position is said to have no clause to spare.
pub spec fn Explanation.is_firm(self, index: Int) -> Bool {
  not @has_spare_clauses or index < @reasons.size - 1
}

// Whether dropping any one of the reason's clauses would let an order answer the question.
pub spec fn needs_every_clause(reason: [Cause], dish: Dish, question: [Limit]) -> Bool {
  every cause in reason {
    if cause is :clause(_) {
      any order: List<Bool> {
        is_valid_without(order, dish, reason, cause) and meets_all(order, question)
      }
    }
  }
}

// One trial may use this fraction of the steps that are left, so a hard one doesn't starve the
// rest.
const trial_shares = 4

pub fn explain(edit searcher: Searcher, dish: Dish, question: [Limit]) -> Explanation {
  proved require every order: List<Bool> {
    not (is_valid(order, dish) and meets_all(order, question))
  }

  claim not result.reasons.is_empty()
  claim not (result.is_complete and result.has_spare_clauses)
  claim every reason in result.reasons { rules_out(reason, dish, question) }
  claim every reason in result.reasons {
    every cause in reason { is_part_of(cause, dish) }
  }

  claim every index, reason in result.reasons {
    if result.is_firm(index) { needs_every_clause(reason, dish, question) }
  }

  all_groups = List.filled_by(dish.groups.size, at => Cause.group(at))
  var suspects = List.filled_by(dish.clauses.size, at => Cause.clause(at))
  var explanation = Explanation { reasons: [], is_complete: true }
  loop {
    // The clauses that no reason has yet are still enough to make another.
    invariant rules_out(suspects + all_groups, dish, question)
    invariant every cause in suspects + all_groups { is_part_of(cause, dish) }

    // Clauses are cleared first, so that none is blamed for what the groups' limits do alone.
    (clauses, has_least_clauses) = shrink(edit searcher, dish, question, suspects, all_groups)
    (groups, has_least_groups) = shrink(edit searcher, dish, question, all_groups, clauses)
    prove if has_least_clauses { needs_every_clause(clauses + groups, dish, question) }
    explanation.reasons.push(clauses + groups)
    explanation.is_complete = has_least_clauses and has_least_groups
    explanation.has_spare_clauses = not has_least_clauses
    if clauses.is_empty() or not explanation.is_complete { return explanation }

    suspects.retain(clause => not clauses.has(clause))
    match find_order_under(edit searcher, dish, copy suspects + copy all_groups, question) {
      :found(_) => return explanation
      :gave_up => return Explanation { ..explanation, is_complete: false }
      :no_order => {}
    }
  }
}

// Whether an order answers the question once `suspect` is dropped from `kept`.
spec fn is_needed(
  suspect: Cause,
  kept: [Cause],
  fixed: [Cause],
  dish: Dish,
  question: [Limit],
) -> Bool {
  any order: List<Bool> {
    is_valid_under(order, dish, fixed)
      and (every cause in kept { cause == suspect or respects(order, dish, cause) })
      and meets_all(order, question)
  }
}

// Drops the suspects that aren't needed beside `fixed`, in ever smaller batches. Also returns
// whether each one that's left was shown to be needed.
fn shrink(
  edit searcher: Searcher,
  dish: Dish,
  question: [Limit],
  suspects: [Cause],
  fixed: [Cause],
) -> (List<Cause>, Bool) {
  proved require rules_out(suspects + fixed, dish, question)
  claim rules_out(result.0 + fixed, dish, question)
  claim every cause in result.0 { suspects.has(cause) }
  claim if result.1 {
    every cause in result.0 { is_needed(cause, result.0, fixed, dish, question) }
  }

  var kept = copy suspects, batch: Int = max(suspects.size, 1)
  loop {
    var at = 0, is_settled = true
    while at < kept.size {
      invariant if batch == 1 and is_settled {
        at <= kept.size and every i in 0..at { is_needed(kept[i], kept, fixed, dish, question) }
      }

      // Making a trial costs steps too, so that this loop ends soon after they run out.
      if not searcher.spend(kept.size + fixed.size) { return (kept, false) }
      trial = kept[..at] + kept[min(at + batch, kept.size)..]
      answer = searcher.with_share(
        trial_shares,
        share => find_order_under(edit share, dish, trial + fixed, question),
      )
      if answer is :no_order { kept = trial } else { at += batch }
      if answer is :gave_up { is_settled = false }
    }

    if batch == 1 { return (kept, is_settled) }
    batch = batch.ceil_div(2)
  }
}
