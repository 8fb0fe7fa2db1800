// Draws the rules, as links beneath the tree.
import markup
import ./dish { Dish, RuleKind }
import ./marks { Blame }
import ./routes { Point, Route }
import ./shapes { tag }

const corner = 7

pub fn draw_links(dish: Dish, routes: [Route], blames: [Blame]) -> List<Html> {
  // A link leaves a gap in those that it crosses, which are the lower ones, so they're drawn first.
  lowest_first = List.filled_by(routes.size, at => at).sorted_by(at => -routes[at].lane_y)
  lowest_first.map(at => draw_link(at + 1, dish.rules[at].kind, blames[at], routes[at]))
}

fn draw_link(number: Int, kind: RuleKind, blame: Blame, route: Route) -> Html {
  Route { from, to, lane_y, tag_x } = route
  turn = if from.x < to.x { corner } else { -corner }
  path = "M{from.x} {from.y}V{lane_y - corner}q0 {corner} {turn} {corner}H{to.x - turn}"
    + "q{turn} 0 {turn} {-corner}V{to.y + 3}"
  gap = "M{from.x + turn} {lane_y}H{to.x - turn}"
  ends = match kind {
    :needs => dot(from) + arrowhead(to)
    :excludes => bar(from) + bar(to)
  }

  """
    <g class="rule {kind} {blame}"><path class="gap" d="{gap}"/><path class="wire" d="{path}"/><path class="end" d="{ends}"/>{tag("{number}", tag_x, lane_y)}</g>

    """
}

// These return the outlines of a link's ends, just below the point.

fn dot(at: Point) -> Text { "M{at.x - 3} {at.y}a3 3 0 0 0 6 0Z" }
fn arrowhead(at: Point) -> Text { "M{at.x} {at.y + 1}l5 11h-10Z" }
fn bar(at: Point) -> Text { "M{at.x - 5} {at.y + 3}h10v4h-10Z" }
