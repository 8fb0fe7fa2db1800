// Works out what limits force in a draft, which is an order with some options still open (none).
import ./limit { Condition, Limit, has, holds, meets, meets_all, picks }

pub type Progress = settled | changed | conflict

// Whether the draft could be completed to this order.
pub spec fn completes(order: [Bool], draft: [Bool?]) -> Bool {
  every option in 0..draft.size {
    if draft[option] is some(is_picked) { has(order, option) == is_picked }
  }
}

// Makes one pass over the limits, and fills in what each of them forces.
pub fn deduce(edit draft: List<Bool?>, limits: [Limit]) -> Progress {
  // No order that meets the limits is ruled out.
  claim every order: List<Bool> {
    if completes(order, old draft) and meets_all(order, limits) {
      result != :conflict and completes(order, draft)
    }
  }

  var progress = Progress.settled
  for limit in limits {
    invariant every order: List<Bool> {
      if completes(order, old draft) and meets_all(order, limits) { completes(order, draft) }
    }

    match apply(edit draft, limit) {
      :settled => {}
      :changed => progress = :changed
      :conflict => return :conflict
    }
  }

  progress
}

fn apply(edit draft: List<Bool?>, limit: Limit) -> Progress {
  claim every order: List<Bool> {
    if completes(order, old draft) and meets(order, limit) {
      result != :conflict and completes(order, draft)
    }
  }

  applies = decided(draft, limit.when)
  if applies == false { return :settled }

  (fewest, most) = pick_range(draft, limit.options)
  if fewest > limit.most or most < limit.least { return refute(edit draft, limit.when) }
  if applies is none or fewest == most { return :settled }
  if fewest != limit.most and most != limit.least { return :settled }

  fill_open(edit draft, limit.options, most == limit.least)
  :changed
}

// Returns none if the condition depends on an open option.
fn decided(draft: [Bool?], condition: Condition) -> Bool? {
  match condition {
    :always => true
    :picked(option) => draft[option]
    :left_out(option) => not (try draft[option])
  }
}

// Makes the condition false, if it's not too late.
fn refute(edit draft: List<Bool?>, condition: Condition) -> Progress {
  match condition {
    :picked(option) if draft[option] is none => draft[option] = false
    :left_out(option) if draft[option] is none => draft[option] = true
    else => return :conflict
  }

  :changed
}

// Returns the fewest and the most of these options that a completed draft could have.
fn pick_range(draft: [Bool?], options: [Size]) -> (Int, Int) {
  claim every order: List<Bool> {
    if completes(order, draft) {
      result.0 <= picks(order, options) <= result.1
        and (picks(order, options) != result.0 or fills_open_with(order, draft, options, false))
        and (picks(order, options) != result.1 or fills_open_with(order, draft, options, true))
    }
  }

  var fewest = 0, most = 0
  for option in options {
    if draft[option] == true { fewest += 1 }
    if draft[option] != false { most += 1 }
  }

  (fewest, most)
}

// Whether the order decides all of these options that are still open in the same way.
spec fn fills_open_with(order: [Bool], draft: [Bool?], options: [Size], is_picked: Bool) -> Bool {
  every option in options {
    if option < draft.size and draft[option] is none { has(order, option) == is_picked }
  }
}

fn fill_open(edit draft: List<Bool?>, options: [Size], is_picked: Bool) {
  claim every order: List<Bool> {
    if completes(order, old draft) and fills_open_with(order, old draft, options, is_picked) {
      completes(order, draft)
    }
  }

  for option in options {
    if draft[option] is none { draft[option] = is_picked }
  }
}

test "a full group leaves out the rest, and a limit that can't be met refutes its condition" {
  limits = [
    Limit { when: :always, options: [0, 1], least: 1, most: 1 },
    Limit { when: :picked(2), options: [1], least: 1, most: 1 },
  ]

  var draft: List<Bool?> = [true, none, none, none]
  expect deduce(edit draft, limits) == :changed and draft == [true, false, false, none]
  expect deduce(edit draft, limits) == :settled

  draft[2] = true
  expect deduce(edit draft, limits) == :conflict
}
