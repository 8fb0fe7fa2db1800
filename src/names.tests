import ./dishes { sizes }
import ./model
import ./parse { parse }
import ./writer

test "a shortened path is refused before it's taken for another option" (seed: u32, kept: u32) {
  dish = model.namesake_dish(seed)
  names = Names.new(dish)
  paths = List.filled_by(dish.options.size, option => writer.path_to(dish, option))
  for option, path in paths {
    var steps = List<Text>()
    for at, step in path {
      if at == path.size - 1 or ((kept >> (at % 32)) & 1) == 1 { steps.push(step) }
    }

    found = names.matches(steps.join(" > "))
    if paths.find(steps) is some(whole) {
      expect found == [whole]
    } else {
      expect found.has(option)
    }
  }
}

test "only a shared name is written as a path" {
  names = Names.new(parse(sizes))
  expect names.option(0) == "Small" and names.option(3) == "Side > Gyoza > Size > Large"
  expect names.group(1) == "Side" and names.group(2) == "Side > Gyoza > Size"
}
