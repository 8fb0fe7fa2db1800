// Routes each rule beneath the tree: down from one option, along a lane, and up to each other.
import ./dish { Dish }
import ./marks { RuleBlame }
import ./tree { Tree, socket_pitch }

const first_lane_drop = 36
const lane_pitch = 22

pub data Point { x: Int, y: Int }

// `from` is on the rule's subject, and `to` has a point on each of its targets. Its lane runs from
// `left` to `right`, and `tag_x` is where its number goes.
pub data Route {
  from: Point,
  to: List<Point>,
  left: Int = 0,
  right: Int = 0,
  lane_y: Int = 0,
  tag_x: Int = 0,
}

// Returns a route for each rule. The branches' highlights only affect where its number goes.
pub fn route_rules(dish: Dish, tree: Tree, rule_blames: [RuleBlame]) -> List<Route> {
  var routes = plug_in(dish, tree)
  choose_lanes(edit routes, tree.height + first_lane_drop)
  place_tags(edit routes, rule_blames)
  routes
}

// One end of a rule. `other` is the option at its farthest end, and the subject has no `branch`.
type End { rule: Size, branch: Size?, other: Size }

// Gives each end of each rule a socket of its own.
fn plug_in(dish: Dish, tree: Tree) -> List<Route> {
  origin = Point { x: 0, y: 0 }
  var ends = List.filled(dish.options.size, List<End>()), routes = List<Route>()
  for at, rule in dish.rules {
    options = [rule.subject] + dish.targets(rule)
    (some(first), some(last)) = (options.min(), options.max()) else panic("a rule has a subject")
    for index, option in options {
      other = if option - first > last - option { first } else { last }
      branch: Size? = if index == 0 { none } else { index - 1 }  // The subject comes first.
      ends[option].push(End { rule: at, branch, other })
    }

    routes.push(Route { from: origin, to: List.filled(options.size - 1, origin), left: tree.width })
  }

  for option, place in tree.options {
    // Options are numbered from left to right. In this order, one option's links nest and don't
    // cross.
    ends[option].sort_by(
      end => (end.other > option, -end.other, if end.other > option { end.rule } else { -end.rule })
    )
    for socket, end in ends[option] {
      point = Point { x: place.first_socket + socket * socket_pitch, y: place.node.bottom() }
      edit route = routes[end.rule]
      if end.branch is some(branch) { route.to[branch] = point } else { route.from = point }
      route.left = min(route.left, point.x)
      route.right = max(route.right, point.x)
    }
  }

  routes
}

// Puts each route in the highest lane with room for it. Short ones go first, so long ones pass
// below.
fn choose_lanes(edit routes: List<Route>, top: Int) {
  by_length =
    List.filled_by(routes.size, at => at).sorted_by(at => routes[at].right - routes[at].left)
  var lanes = List<List<Stretch>>()
  for at in by_length {
    edit route = routes[at]
    lane = lanes.find_where(taken => taken.all(other => are_apart(route, other))) else lanes.size
    lanes.grow_to(lane + 1, [])
    route.lane_y = top + lane * lane_pitch
    lanes[lane].push(Stretch { left: route.left, right: route.right })
  }
}

type Stretch { left: Int, right: Int }

fn are_apart(a: Route, b: Stretch) -> Bool { a.right < b.left or b.right < a.left }

// Returns the lane from the subject to its nearest branch, on each side that has the number's
// color.
fn Route.trunk(self, blame: RuleBlame) -> Stretch {
  color = blame.gravest()
  var trunk = Stretch { left: @from.x, right: @from.x }
  for at, tip in @to {
    if blame.branches[at] == color {
      trunk = Stretch { left: min(trunk.left, tip.x), right: max(trunk.right, tip.x) }
    }
  }

  for tip in @to {
    if tip.x < @from.x {
      trunk.left = max(trunk.left, tip.x)
    } else {
      trunk.right = min(trunk.right, tip.x)
    }
  }

  trunk
}

// Puts each number in the longest stretch of its trunk that no other route crosses.
fn place_tags(edit routes: List<Route>, rule_blames: [RuleBlame]) {
  var drops = List<Point>()
  for route in routes {
    for end in [route.from] + route.to { drops.push(Point { x: end.x, y: route.lane_y }) }
  }

  drops.sort_by(drop => drop.x)
  for at, edit route in routes {
    trunk = route.trunk(rule_blames[at])
    var start = trunk.left, longest = 0
    for drop in drops[drops.partition_point(each_drop => each_drop.x <= trunk.left)..] {
      if drop.x > trunk.right { break }
      if drop.y < route.lane_y { continue }
      if drop.x - start > longest {
        longest = drop.x - start
        route.tag_x = start + longest / 2
      }

      start = drop.x
    }
  }
}
