fn exactly(count: Int, options: List<Size>) -> Limit {
  Limit { when: :always, options, least: count, most: count }
}

// Each pigeon takes one hole, and no hole takes two. The options are numbered from `first`.
fn pigeonholes(first: Size, pigeons: Size, holes: Size) -> List<Limit> {
  var limits = List<Limit>()
  for pigeon in 0..pigeons {
    limits.push(exactly(1, List.filled_by(holes, hole => Size(first + pigeon * holes + hole))))
  }

  for hole in 0..holes {
    options = List.filled_by(pigeons, pigeon => Size(first + pigeon * holes + hole))
    limits.push(Limit { when: :always, options, least: 0, most: 1 })
  }

  limits
}

fn search_with(steps: Int, option_count: Size, limits: [Limit]) -> Answer {
  var searcher = Searcher.new(option_count, steps)
  answer = searcher.search(limits)
  expect 0 <= searcher.steps_left <= steps
  answer
}

test "the only order is found" {
  limits = [exactly(1, [0, 1]), exactly(1, [0, 2]), exactly(2, [0, 1, 2])]
  expect search_with(1000, 3, limits) == :found([false, true, true])
}

test "backtracking shows what deduction can't" {
  expect search_with(100_000, 16, pigeonholes(0, 4, 4)) is :found(_)
  expect search_with(100_000, 20, pigeonholes(0, 5, 4)) == :no_order
}

test "the search gives up at its limit" {
  expect search_with(0, 16, pigeonholes(0, 4, 4)) == :gave_up
  expect search_with(100_000, 132, pigeonholes(0, 12, 11)) == :gave_up
}

test "a dead end isn't tried again under each of 3^30 unrelated choices" {
  unrelated = List.filled_by(30, group => exactly(1, List.filled_by(3, at => Size(group * 3 + at))))
  expect search_with(2_000_000, 102, unrelated + pigeonholes(90, 4, 3)) == :no_order
}

test "a hard search only uses up its own share" {
  var searcher = Searcher.new(132, 400_000)
  expect searcher.with_share(4, share => share.search(pigeonholes(0, 12, 11))) == :gave_up
  expect 300_000 <= searcher.steps_left < 301_000
}
