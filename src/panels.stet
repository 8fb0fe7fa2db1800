// The panels under the picture: the findings, the list of rules and the key.
import markup
import ./dish { Dish }
import ./draw_tree { draw_arc, marked_box }
import ./lettering { Font }
import ./marks { Blame, RuleBlame }
import ./names { Names }
import ./report { Entry }
import ./shapes { label, tag }
import ./tree { Node }
import ./verdict { Verdict }
import ./wording { rule_text }

const title_font = Font { size: 15, is_bold: true }
const heading_font = Font { size: 13, is_bold: true }
const body_font = Font { size: 13 }

const findings_width = 440
const rules_width = 260
const key_width = 300
const panel_gap = 36
const icon_width = 40
const min_rules_per_column = 12

// A column of rows. It grows wider if a word doesn't fit.
pub data Panel { width: Int, height: Int = 0, parts: List<Html> = [] }

fn titled(title: Str, width: Int) -> Panel {
  Panel { width, height: 32, parts: [label(title, title_font, 0, 8, :start)] }
}

// The icon is drawn around (0, 0).
fn Panel.add_row(edit self, icon: Html, text: Str, font: Font, space_below: Int) {
  @parts.push("<g transform='translate(15 {@height + font.line_height() / 2})'>{icon}</g>")
  for line in font.wrap(text, @width - icon_width) {
    @parts.push(label(line, font, icon_width, @height + font.line_height() / 2, :start))
    @width = max(@width, icon_width + font.width(line))
    @height += font.line_height()
  }

  @parts.push("\n")
  @height += space_below
}

// Sets the panels side by side. A long list of rules uses more columns, if they fit in `room`.
pub fn draw_panels(
  dish: Dish,
  names: Names,
  entries: [Entry],
  rule_blames: [RuleBlame],
  room: Int,
) -> Panel {
  columns = max((room - findings_width - key_width - panel_gap) / (rules_width + panel_gap), 1)
  var whole = Panel { width: -panel_gap }
  for panel in [findings_panel(entries)]
      + rule_panels(dish, names, rule_blames, columns)
      + [key_panel(dish)] {
    whole.parts.push("<g transform='translate({whole.width + panel_gap} 0)'>{panel.parts}</g>\n")
    whole.width += panel_gap + panel.width
    whole.height = max(whole.height, panel.height)
  }

  whole
}

fn findings_panel(entries: [Entry]) -> Panel {
  var panel = titled("Findings", findings_width)
  for entry in entries {
    panel.add_row(swatch(entry.verdict), entry.heading, heading_font, 3)
    for detail in entry.details { panel.add_row("", detail, body_font, 3) }
    panel.height += 11
  }

  panel
}

fn rule_panels(dish: Dish, names: Names, rule_blames: [RuleBlame], columns: Int) -> List<Panel> {
  per_column = max(dish.rules.size.ceil_div(columns), min_rules_per_column)
  var panels = List<Panel>()
  for at, rule in dish.rules {
    if at % per_column == 0 {
      panels.push(titled(if at == 0 { "Rules" } else { "" }, rules_width))
    }

    panels[panels.size - 1].add_row(
      rule_tag("{at + 1}", rule_blames[at].gravest()),
      rule_text(rule, names),
      body_font,
      6,
    )
  }

  panels
}

fn key_panel(dish: Dish) -> Panel {
  needs: Html = "<g class='rule needs'><path class='wire' d='M-15 0H8'/><path class='end' d='M15 0l-11 5v-10Z'/></g>"
  excludes: Html = "<g class='rule excludes'><path class='wire' d='M-13 0H13'/><path class='end' d='M-15 -5h4v10h-4ZM11 -5h4v10h-4Z'/></g>"
  var rows: List<(Html, Text)> = [
    (swatch(:impossible), "In no valid order"),
    (swatch(:unavoidable), "In every valid order"),
    (swatch(:implied), "Forced once the option above is picked"),
    (swatch(:undecided), "Undecided at the search limit"),
    (needs, "Needs the option that it points to"),
  ]

  if dish.has_choice() {
    rows.push((rule_tag("or", :innocent), "Needs at least one of those it points to"))
  }

  rows.push((excludes, "Can't be ordered together"))
  if dish.rules.any(rule => dish.is_branching_exclusion(rule)) {
    icon: Html = "<g class='rule excludes'><path class='wire' d='M-7 0H13'/><path class='end' d='M-10 -5a5 5 0 0 0 0 10a5 5 0 0 0 0 -10ZM11 -5h4v10h-4Z'/></g>"
    words = "The option at the circle excludes each one at a bar. Those needn't exclude each other"
    rows.push((icon, words))
  }

  rows += [
    (rule_tag("#", :forbids), "Rule that makes an option impossible"),
    (rule_tag("#", :forces), "Rule that forces an option"),
    (rule_tag("#", :suspected), "Rule that may be to blame (undecided)"),
    (small_arc(is_filled: false), "Group that allows one pick at most"),
    (small_arc(is_filled: true), "Group that may allow several"),
    ("<g class='picks narrowed'>{tag("1–2", 0, 0)}</g>", "Real picks, narrower than written"),
  ]

  var panel = titled("Key", key_width)
  for (icon, meaning) in rows { panel.add_row(icon, meaning, body_font, 6) }
  panel
}

fn swatch(verdict: Verdict) -> Html {
  node = Node { x: -14, y: -8, width: 28, height: 16, lines: [] }
  "<g class='option {verdict}'>{marked_box(node, verdict)}</g>"
}

fn rule_tag(text: Str, blame: Blame) -> Html { "<g class='rule {blame}'>{tag(text, 0, 0)}</g>" }

fn small_arc(is_filled: Bool) -> Html {
  arc = draw_arc(0, 0, -0.8, 0.8, is_filled)
  "<g transform='translate(0 -9) scale(0.55)'>{arc}<path class='branch' d='M-26 25L0 0L26 25'/></g>"
}

test "a panel grows to hold a word that can't be wrapped" {
  word = "W".repeat(60)
  panel = findings_panel([Entry { verdict: :free, heading: word }])
  expect panel.width == icon_width + heading_font.width(word)
}
