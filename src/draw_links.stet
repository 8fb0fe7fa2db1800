// Draws the rules, as links beneath the tree.
import markup
import ./dish { Dish, Rule, RuleKind }
import ./marks { RuleBlame }
import ./routes { Point, Route }
import ./shapes { link_tags }

const corner = 7

pub fn draw_links(dish: Dish, routes: [Route], rule_blames: [RuleBlame]) -> List<Html> {
  // A link leaves a gap in those that it crosses, which are the lower ones, so they're drawn first.
  lowest_first = List.filled_by(routes.size, at => at).sorted_by(at => -routes[at].lane_y)
  lowest_first.map(at => {
    rule = dish.rules[at]
    tags = link_tags(at + 1, dish.is_choice(rule), routes[at].tag_x, routes[at].lane_y)
    start = start_of(rule, dish, routes[at].from)
    draw_link(tags, start, rule.demand.kind, rule_blames[at], routes[at])
  })
}

// Returns the outline of a link's end at its subject.
fn start_of(rule: Rule, dish: Dish, at: Point) -> Text {
  match rule.demand.kind {
    :needs => dot(at)
    :excludes => if dish.is_branching_exclusion(rule) { circle(at) } else { bar(at) }
  }
}

// The gravest branch is painted last, with the tags, and the gap is painted under them all.
fn draw_link(tags: Html, start: Str, kind: RuleKind, blame: RuleBlame, route: Route) -> Html {
  Route { from, to, lane_y, .. } = route
  gravest_first = List
    .filled_by(to.size, at => at)
    .sorted_by(at => (-Int(blame.branches[at]), -(to[at].x - from.x).abs()))
  paths = wire_paths(from, gravest_first.map(at => to[at]), lane_y)
  var branches = List<Html>()
  for rank, at in reverse gravest_first {
    end = match kind {
      :needs => arrowhead(to[at])
      :excludes => bar(to[at])
    }

    gap: Html = if rank == to.size - 1 { path("gap", gap_path(route)) } else { "" }
    ends = if rank == 0 { start + end } else { end }
    own_tags: Html = if rank == 0 { tags } else { "" }
    branches.push("""
      <g class="rule {kind} {blame.branches[at]}">{gap}{path("wire", paths[rank])}{path("end", ends)}{own_tags}</g>
      """)
  }

  if branches is [only] { "{only}\n" } else { "<g class='fork'>{branches}</g>\n" }
}

// Returns a path to each tip. It starts where it leaves those before it, so a stretch that branches
// share is drawn once, as part of the first.
fn wire_paths(from: Point, tips: [Point], lane_y: Int) -> List<Text> {
  var paths = List<Text>(), left = from.x, right = from.x  // This much of the lane is drawn.
  for tip in tips {
    (turn, reached) = if from.x < tip.x { (corner, right) } else { (-corner, left) }
    bend = tip.x - turn
    along = if reached == from.x {
      down = if paths.is_empty() { "{from.y}V" } else { "" }
      "M{from.x} {down}{lane_y - corner}q0 {corner} {turn} {corner}H{bend}"
    } else if left <= bend <= right {
      "M{bend} {lane_y}"
    } else {
      "M{reached} {lane_y}H{bend}"
    }

    paths.push("{along}q{turn} 0 {turn} {-corner}V{tip.y + 3}")
    left = min(left, bend)
    right = max(right, bend)
  }

  paths
}

fn gap_path(route: Route) -> Text {
  (left, right) = (route.left + corner, route.right - corner)
  (start, end) = if route.from.x == route.right { (right, left) } else { (left, right) }
  "M{start} {route.lane_y}H{end}"
}

fn path(class: Str, steps: Str) -> Html { "<path class=\"{class}\" d=\"{steps}\"/>" }

// These return the outlines of a link's ends, just below the point.

fn dot(at: Point) -> Text { "M{at.x - 3} {at.y}a3 3 0 0 0 6 0Z" }
fn circle(at: Point) -> Text { "M{at.x} {at.y + 2}a5 5 0 0 0 0 10a5 5 0 0 0 0 -10Z" }
fn arrowhead(at: Point) -> Text { "M{at.x} {at.y + 1}l5 11h-10Z" }
fn bar(at: Point) -> Text { "M{at.x - 5} {at.y + 3}h10v4h-10Z" }
