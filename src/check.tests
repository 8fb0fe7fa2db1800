import ./analysis { Finding, Span, analyze }
import ./diagram
import ./model
import ./writer
import ./paint { painted }
import ./parse { parse }
import ./picture { picture_in, verdicts_in }
import ./svg { read_svg }
import ./verdict { Verdict }

// Returns the lines and the exit code that README.md gives for options with these marks.
fn expected_for(dish: Dish, verdicts: [Verdict]) -> (Text, u8) {
  var said = List<Text>()
  for option, verdict in verdicts {
    name = writer.option_label(dish, option)
    match (verdict, dish.parent(option)) {
      (:free, _) => {}
      (:impossible, _) => said.push("{name} can never be ordered")
      (:unavoidable, _) => said.push("{name} is in every order")
      (:implied, some(parent)) =>
        said.push("{name} can't be left out once {writer.option_label(dish, parent)} is picked")
      (:implied, none) => panic("a forced option is nested")
      (:undecided, _) => said.push("{name} is undecided")
    }
  }

  if said.is_empty() { said.push("every option can be ordered, and none is forced") }
  code: u8 = if verdicts.has(:impossible) { 4 } else if verdicts.has(:undecided) { 5 } else { 0 }
  (said.map(words => "{dish.name}: {words}\n").join(""), code)
}

test "the check agrees with trying every order" (seed: u32) {
  dish = model.random_dish(seed)
  analysis = analyze(dish, 10_000_000)
  expect (lines(dish, analysis), exit_code(analysis))
    == expected_for(dish, model.true_verdicts(dish))
}

test "at any limit, the check says just what the picture marks" (seed: u32, steps: u16) {
  dish = model.namesake_dish(seed)
  analysis = analyze(dish, steps)
  marks = verdicts_in(picture_in(painted(read_svg(diagram.draw(dish, analysis)))))
  expect (lines(dish, analysis), exit_code(analysis)) == expected_for(dish, marks)
}

const soup = "Dish: Soup\nBroth: pick any\n Miso\n Shio\n"

fn with_verdicts(verdicts: [Verdict]) -> Analysis {
  Analysis {
    findings: verdicts.map(verdict => Finding { verdict }),
    spans: [Span { fewest: :undecided, most: :undecided }],
  }
}

test "an undecided option holds a dish back, but an impossible one comes first" {
  analysis = with_verdicts([:undecided, :impossible])
  expect lines(parse(soup), analysis)
    == "Soup: Miso is undecided\nSoup: Shio can never be ordered\n"
  expect exit_code(analysis) == 4
  expect exit_code(with_verdicts([:unavoidable, :undecided])) == 5
}

test "a group's undecided picks don't hold a dish back" {
  analysis = with_verdicts([:free, :free])
  expect lines(parse(soup), analysis) == "Soup: every option can be ordered, and none is forced\n"
  expect exit_code(analysis) == 0
}
