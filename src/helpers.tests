// What several files of tests share: the example dish, and short ways to run the program's steps.
import ./analysis { analyze }
import ./diagram
import ./dish { Dish }
import ./mistake { Problem }
import ./paint { painted }
import ./parse { parse }
import ./svg { Element, read_svg }

const example_file: [u8] = embed "../examples/ramen.dish"

pub fn example_text() -> Text { example_file.utf8_lossy() }

pub fn example_dish() -> Dish { parse(example_text()) }

// Returns the line and the problem that the file is refused for, or none if it's accepted.
pub fn mistake_in(text: Str) -> (Int, Problem)? {
  _ = parse(text) catch mistake { return (mistake.line, mistake.problem) }
  none
}

pub fn svg_of(dish: Dish, steps: Size = 10_000_000) -> Text {
  diagram.draw(dish, analyze(dish, steps))
}

// Returns the dish's diagram as a viewer would paint it.
pub fn page_of(dish: Dish, steps: Size = 10_000_000) -> Element {
  painted(read_svg(svg_of(dish, steps)))
}
