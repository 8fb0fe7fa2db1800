// Searches for an order that meets some limits, by deduction and backtracking.
import ./deduce { completes, deduce }
import ./limit { Limit, count_picks, meets_all }

pub type Answer = found(List<Bool>) | no_order | gave_up

// A step is one look at a limit, or at one of its options.
pub type Searcher {
  pub readonly steps_left: Int,

  // The last order that was found. Most questions are a few changes away from it, so the search
  // repairs it, and leaves alone the parts of the dish that the question doesn't touch.
  guess: List<Bool>,
}

pub fn Searcher.new(option_count: Size, steps: Int) -> Searcher {
  Searcher { steps_left: steps, guess: List.filled(option_count, false) }
}

pub fn Searcher.refill(edit self, steps: Int) { @steps_left = steps }

// Returns false, and spends nothing, if there aren't that many steps left.
pub fn Searcher.spend(edit self, steps: Int) -> Bool {
  if steps > @steps_left { return false }
  @steps_left -= steps
  true
}

// Runs `work` with only one of `parts` equal shares of the steps. What it doesn't use is kept.
pub fn Searcher.with_share<T>(edit self, parts: Int, work: fn(edit Searcher) -> T) -> T {
  held_back = @steps_left - @steps_left / parts
  @steps_left -= held_back
  outcome = work(edit self)
  @steps_left += held_back
  outcome
}

pub fn Searcher.search(edit self, limits: [Limit]) -> Answer {
  claim if result is :found(order) { meets_all(order, limits) }
  claim if result is :no_order {
    every order: List<Bool> { not meets_all(order, limits) }
  }

  var failures = List.filled(limits.size, 0)
  answer = @complete(List<Bool?>.filled(@guess.size, none), limits, edit failures)
  if answer is :found(order) { @guess = order }
  answer
}

// `failures` counts how often each limit couldn't be repaired.
fn Searcher.complete(
  edit self,
  take draft: List<Bool?>,
  limits: [Limit],
  edit failures: List<Int>,
) -> Answer {
  claim if result is :found(order) { meets_all(order, limits) }
  claim if result is :no_order {
    every order: List<Bool> {
      not (completes(order, old draft) and meets_all(order, limits))
    }
  }

  pass_steps = limits.sum(limit => 1 + limit.options.size)
  loop {
    invariant every order: List<Bool> {
      if completes(order, old draft) and meets_all(order, limits) { completes(order, draft) }
    }

    if not @spend(pass_steps) { return :gave_up }
    match deduce(edit draft, limits) {
      :conflict => return :no_order
      :changed => {}
      :settled => break
    }
  }

  if not @spend(pass_steps) { return :gave_up }
  attempt = List.filled_by(draft.size, option => draft[option] else @guess[option])
  broken = hardest_broken(attempt, limits, failures) else return :found(attempt)
  option = repair_of(limits[broken], attempt, draft)

  var flipped = copy draft
  flipped[option] = not attempt[option]
  first = @complete(flipped, limits, edit failures)
  if first is not :no_order { return first }

  failures[broken] += 1
  draft[option] = attempt[option]
  @complete(draft, limits, edit failures)
}

// Returns the broken limit that has failed most often. Trying that first keeps the search from
// meeting the same dead end under every combination of unrelated choices.
fn hardest_broken(attempt: [Bool], limits: [Limit], failures: [Int]) -> Size? {
  claim if result is none { meets_all(attempt, limits) }

  var hardest: Size? = none
  for at, limit in limits {
    if hardest is some(best) and failures[best] >= failures[at] { continue }
    if not limit.is_met_by(attempt) { hardest = at }
  }

  hardest
}

// Returns an open option whose flip brings the attempt closer to meeting the limit.
fn repair_of(limit: Limit, attempt: [Bool], draft: [Bool?]) -> Size {
  has_too_many = count_picks(attempt, limit.options) > limit.most
  limit.options.first_where(option => draft[option] is none and attempt[option] == has_too_many)
    else panic("deduction refutes a limit that can't be repaired")
}
