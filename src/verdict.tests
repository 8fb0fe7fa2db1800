import ./model
import ./parse { parse }

fn verdicts(dish: Dish, steps: Int = 1_000_000) -> List<Verdict> {
  List.filled_by(dish.options.size, option => {
    var searcher = Searcher.new(dish.options.size, steps)
    judge(edit searcher, dish, option)
  })
}

test "each kind of verdict" {
  dish = parse("""
    Dish: Ramen
    Broth: pick 1
      Miso
        Heat: pick any
          Chili
      Shio
    Toppings: pick any
      Nori
      Truffle
    Miso needs Nori
    Shio needs Nori
    Miso needs Chili
    Truffle excludes Nori
    """)

  expect verdicts(dish) == [:free, :implied, :free, :unavoidable, :impossible]
  expect verdicts(dish, steps: 0).all(verdict => verdict == :undecided)
}

test "nothing is unavoidable in a dish that can't be ordered" {
  expect verdicts(parse("Dish: D\nG: pick 2\n a\n b\na excludes b")) == [:impossible, :impossible]
}

test "verdicts match trying every order" (seed: u32) {
  dish = model.random_dish(seed)
  expect verdicts(dish) == model.true_verdicts(dish)
}
