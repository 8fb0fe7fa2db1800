// Sums a dish up for a script, as lines of text and an exit code.
import ./analysis { Analysis }
import ./dish { Dish }
import ./limit { has }
import ./names { Names }
import ./orders { is_valid }
import ./report { verdict_text }

// Returns a line for each option that the diagram marks, in the order of the file.
pub fn lines(dish: Dish, analysis: Analysis) -> Text {
  names = Names.new(dish)
  var text = ""
  for option, finding in analysis.findings {
    if finding.verdict == :free { continue }
    text += "{dish.name}: {verdict_text(finding.verdict, [option], dish, names)}\n"
  }

  if text.is_empty() {
    return "{dish.name}: every option can be ordered, and none is forced\n"
  }

  text
}

pub fn exit_code(analysis: Analysis) -> u8 {
  claim (result == 4) == any finding in analysis.findings { finding.verdict == :impossible }
  claim (result == 0)
    == every finding in analysis.findings { finding.verdict is :free | :unavoidable | :implied }

  if analysis.findings.any(finding => finding.verdict == :impossible) { return 4 }
  if analysis.findings.any(finding => finding.verdict == :undecided) { return 5 }
  0
}

spec fn can_be_ordered(option: Size, dish: Dish) -> Bool {
  any order: List<Bool> { is_valid(order, dish) and has(order, option) }
}

// However low the limit, a bad dish never passes, and a good one is never called bad.
pub proof fn exit_code_is_true(dish: Dish, analysis: Analysis) {
  require analysis.describes(dish)
  claim if exit_code(analysis) == 0 {
    every option in 0..dish.options.size { can_be_ordered(option, dish) }
  }

  claim if exit_code(analysis) == 4 {
    any option in 0..dish.options.size { not can_be_ordered(option, dish) }
  }
}
