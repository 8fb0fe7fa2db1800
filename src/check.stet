// Sums a dish up for a script, as lines of text and an exit code.
import ./analysis { Analysis }
import ./dish { Dish }
import ./names { Names }
import ./report { verdict_text }

// Returns a line for each option that the diagram marks, in the order of the file.
pub fn lines(dish: Dish, analysis: Analysis) -> Text {
  names = Names.new(dish)
  var text = ""
  for option, finding in analysis.findings {
    if finding.verdict == :free { continue }
    text += "{dish.name}: {verdict_text(finding.verdict, [option], dish, names)}\n"
  }

  if text.is_empty() {
    return "{dish.name}: every option can be ordered, and none is forced\n"
  }

  text
}

pub fn exit_code(analysis: Analysis) -> u8 {
  if analysis.findings.any(finding => finding.verdict == :impossible) { return 4 }
  if analysis.findings.any(finding => finding.verdict == :undecided) { return 5 }
  0
}
