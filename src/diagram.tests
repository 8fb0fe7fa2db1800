// These tests read the diagram back from its SVG.
import ./analysis { analyze }
import ./model
import ./orders { Cause }
import ./parse { parse }
import ./picture { dish_in, picture_in }
import ./svg { Element, read_svg }

const ramen: [u8] = embed "../examples/ramen.dish"

fn svg_of(dish: Dish, steps: Size = 10_000_000) -> Text { draw(dish, analyze(dish, steps)) }

fn page_of(dish: Dish, steps: Size = 10_000_000) -> Element { read_svg(svg_of(dish, steps)) }

// Each option, group and link has a line of the file to itself.
fn elements(svg: Str, class: Str) -> List<Str> {
  svg.lines().filter(line => line.starts_with("<g class=") and line[10..].starts_with(class))
}

// Returns the numbers of the links that have this highlight.
fn highlighted(svg: Str, blame: Str) -> List<Int> {
  elements(svg, "rule ")
    .filter(link => link.contains(blame))
    .map(link => {
      link.trim_suffix("</text></g>").cut_last('>').1?.to_int() else panic("a link has a number")
    })
    .sorted()
}

test "the example's mistakes are marked, and their rules are highlighted" {
  svg = svg_of(parse(ramen.utf8_lossy()))
  for (class, name) in [
    ("impossible", "Truffle oil"),
    ("unavoidable", "Scallions"),
    ("implied", "Chili oil"),
  ] {
    expect elements(svg, "option {class}") is [only] and only.contains(">{name}<")
  }

  expect highlighted(svg, "forbids") == [2, 8, 9]
  expect highlighted(svg, "forces") == [3, 5, 6, 7]
  expect highlighted(svg, "innocent") == [1, 4, 10]
}

test "the panels give the findings, every rule and the key" {
  svg = svg_of(parse(ramen.utf8_lossy()))
  for words in ["Truffle oil can never be ordered", "Butter needs Corn", "In every valid order"] {
    expect svg.contains(">{words}<")
  }
}

test "with no steps, everything is undecided, and nothing is crossed out or highlighted" {
  svg = svg_of(parse(ramen.utf8_lossy()), steps: 0)
  expect elements(svg, "option ").size == 17
  expect elements(svg, "option ")
    .all(line => line.contains(">undecided<") and not line.contains("cross"))
  expect highlighted(svg, "innocent").size == 10
}

test "a low limit never gets an innocent rule highlighted" {
  svg = svg_of(parse(ramen.utf8_lossy()), steps: each(10_000, 14_000, 20_000, 40_000))
  expect highlighted(svg, "forbids").all(rule => [2, 8, 9].has(rule))
  expect highlighted(svg, "forces").all(rule => [3, 5, 6, 7].has(rule))
}

test "the picture agrees with trying every order" (seed: u32) {
  dish = model.random_dish(seed)
  svg = svg_of(dish)
  verdicts = model.true_verdicts(dish)
  options = elements(svg, "option ")
  expect options.size == dish.options.size and elements(svg, "rule ").size == dish.rules.size
  for at, verdict in verdicts {
    expect options[at].contains(">o{at}<")
    expect options[at].contains("cross") == (verdict == :impossible)
    expect options[at].contains(">unavoidable<") == (verdict == :unavoidable)
    expect options[at].contains(">forced here<") == (verdict == :implied)
  }

  for at, extremes in model.true_extremes(dish) {
    expected = match extremes {
      (:exactly(fewest), :exactly(most)) => if fewest == most {
        "{most}"
      } else {
        "{fewest}–{most}"
      }
      else => "never offered"
    }

    shown = elements(svg, "group")[at].trim_suffix("</text></g></g>").cut_last('>').1 else ""
    expect shown.trim_prefix("really ").trim_prefix("exactly ") == expected
  }

  // The red rules alone are enough to cross out the same options.
  red = highlighted(svg, "forbids").map(number => Cause.rule(Size(number - 1)))
  all_groups = List.filled_by(dish.groups.size, at => Cause.group(at))
  expect model.true_verdicts(model.relaxed(dish, red + all_groups)).map(v => v == :impossible)
    == verdicts.map(v => v == :impossible)
}

test "the picture shows the dish that was written" (seed: u32, is_wordy: Bool) {
  dish = if is_wordy { model.wordy_dish(seed) } else { model.namesake_dish(seed) }
  expect dish_in(picture_in(page_of(dish))) == dish
}

test "the example's picture shows the example" {
  dish = parse(ramen.utf8_lossy())
  expect dish_in(picture_in(page_of(dish))) == dish
}
