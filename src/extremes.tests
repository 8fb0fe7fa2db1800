import ./model
import ./parse { parse }

fn extremes(dish: Dish, steps: Int = 5_000_000) -> List<(Extreme, Extreme)> {
  var searcher = Searcher.new(dish.options.size, steps)
  dish.groups.map(
    group => (fewest_picks(edit searcher, dish, group), most_picks(edit searcher, dish, group))
  )
}

test "rules narrow a group, and a group under an impossible option is never offered" {
  dish = parse("""
    Dish: Ramen
    Broth: pick 1
      Miso
    Toppings: pick up to 9
      Nori
      Egg
      Corn
      Truffle
        Kind: pick 1
          Black
    Miso needs Nori
    Egg excludes Corn
    Truffle excludes Miso
    """)

  expect extremes(dish)
    == [(:exactly(1), :exactly(1)), (:exactly(1), :exactly(2)), (:never_offered, :never_offered)]
  expect extremes(dish, steps: 0).all(pair => pair == (:undecided, :undecided))
}

test "many separate exclusions don't make the most picks hard to find" {
  (limits, most) = each(("any", 40), ("up to 39", 39))
  var text = "Dish: D\nToppings: pick {limits}\n"
  for n in 0..20 { text += " a{n}\n b{n}\n c{n}\n" }
  for n in 0..20 { text += "a{n} excludes b{n}\na{n} excludes c{n}\n" }
  expect extremes(parse(text)) == [(:exactly(0), :exactly(most))]
}

test "a group's own limits aren't searched past" {
  var text = "Dish: D\nToppings: pick 15 to 20\n"
  for n in 0..40 { text += " o{n}\n" }
  for n in 1..40 { text += "o{n} needs o0\n" }
  expect extremes(parse(text)) == [(:exactly(15), :exactly(20))]
}

test "extremes match trying every order" (seed: u32) {
  dish = model.random_dish(seed)
  expect extremes(dish) == model.true_extremes(dish)
}
