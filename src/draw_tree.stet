// Draws the tree: the dish, its groups with their arcs, and its options.
import markup
import ./analysis { Analysis, Span }
import ./dish { Dish, Group }
import ./extremes { Extreme }
import ./marks { caption_of }
import ./shapes { box, box_label, tag }
import ./tree { Node, Tree, dish_font, group_font, option_font, stem_height }
import ./verdict { Verdict }

const arc_radius = 30.0
const min_arc_angle = 0.4  // in radians on each side, so that a narrow fan still has an arc
const picks_drop = 47      // from a group down to the tag with its picks

pub fn draw_tree(dish: Dish, analysis: Analysis, tree: Tree) -> List<Html> {
  var parts = List<Html>()
  for at, group in dish.groups {
    parts.push(draw_group(group, analysis.spans[at], tree.groups[at], tree))
  }

  parts.push("<g class='dish'>{box(tree.root, 10)}{box_label(tree.root, dish_font)}</g>\n")
  for at, option in tree.options {
    parts.push(draw_option(option.node, analysis.findings[at].verdict))
  }

  parts
}

fn draw_option(node: Node, verdict: Verdict) -> Html {
  words = box_label(node, option_font, caption_of(verdict))
  "<g class='option {verdict}'>{marked_box(node, verdict)}{words}</g>\n"
}

pub fn marked_box(node: Node, verdict: Verdict) -> Html {
  if verdict != :impossible { return box(node, 5) }
  (left, right, top, bottom) = (node.x + 3, node.x + node.width - 3, node.y + 3, node.bottom() - 3)
  "{box(node, 5)}<path class='cross' d='M{left} {top}L{right} {bottom}M{left} {bottom}L{right} {top}'/>"
}

fn draw_group(group: Group, span: Span, node: Node, tree: Tree) -> Html {
  (x, y) = (node.center(), node.bottom())
  stem = if group.owner is some(owner) { tree.options[owner].stem } else { tree.root.center() }
  var branches = "M{stem} {node.y - stem_height}v{stem_height / 2}H{x}V{node.y}"
  var angles = List<F64>()
  for option in group.options {
    end = tree.options[option].node
    branches += "M{x} {y}L{end.center()} {end.y}"
    angles.push(F64(end.center() - x).atan2(F64(end.y - y)))
  }

  (style, text) = picks_tag(group, span)
  allows_several = (if span.most is :exactly(most) { most } else { group.most_as_written() }) > 1
  fan = draw_arc(x, y, angles[0], angles[angles.size - 1], allows_several)
  """
    <g class="group">{fan}<path class="branch" d="{branches}"/>{box(node, 12)}{box_label(node, group_font, group.limits_text())}<g class="picks {style}">{tag(text, x, y + picks_drop)}</g></g>

    """
}

// The angles are from straight down. As is usual in feature diagrams, an arc is only hollow if its
// group allows one pick at most.
pub fn draw_arc(x: Int, y: Int, from: F64, to: F64, is_filled: Bool) -> Html {
  start = point_on_arc(x, y, min(from, -min_arc_angle))
  end = point_on_arc(x, y, max(to, min_arc_angle))
  curve = "M{start}A{arc_radius} {arc_radius} 0 0 0 {end}"
  wedge: Html = if is_filled { "<path class='wedge' d='{curve}L{x} {y}Z'/>" } else { "" }
  "{wedge}<path class='arc' d='{curve}'/>"
}

fn point_on_arc(x: Int, y: Int, angle: F64) -> Text {
  across = F64(x) + arc_radius * angle.sin()
  down = F64(y) + arc_radius * angle.cos()
  "{across.to_fixed(1)} {down.to_fixed(1)}"
}

// Returns the style and the text of the tag that says how many can really be picked.
fn picks_tag(group: Group, span: Span) -> (Text, Text) {
  match (span.fewest, span.most) {
    (:never_offered, _) | (_, :never_offered) => ("never-offered", "never offered")
    (:exactly(fewest), :exactly(most))
      if fewest != group.least or most != group.most_as_written() =>
        ("narrowed", if fewest == most { "really {most}" } else { "really {fewest}–{most}" })
    (:exactly(fewest), :exactly(most)) =>
      ("as-written", if fewest == most { "exactly {most}" } else { "{fewest}–{most}" })
    (:exactly(fewest), :undecided) => ("undecided", "{fewest}–?")
    (:undecided, :exactly(most)) => ("undecided", "?–{most}")
    (:undecided, :undecided) => ("undecided", "undecided")
  }
}

test "a group's tag says what can really be picked" {
  (fewest, most, expected) = each(
    (Extreme.exactly(1), Extreme.exactly(3), ("as-written", "1–3")),
    (Extreme.exactly(2), Extreme.exactly(3), ("narrowed", "really 2–3")),
    (Extreme.exactly(1), Extreme.exactly(1), ("narrowed", "really 1")),
    (Extreme.exactly(1), Extreme.undecided, ("undecided", "1–?")),
    (Extreme.undecided, Extreme.exactly(2), ("undecided", "?–2")),
    (Extreme.undecided, Extreme.undecided, ("undecided", "undecided")),
    (Extreme.undecided, Extreme.never_offered, ("never-offered", "never offered")),
  )

  group = Group { name: "G", owner: none, options: [0, 1, 2], least: 1, most: 5 }
  expect picks_tag(group, Span { fewest, most }) == expected
}
