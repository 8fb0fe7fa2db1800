// Routes each rule beneath the tree: down from one option, along a lane, and up to the other.
import ./dish { Dish }
import ./tree { Tree, socket_pitch }

const first_lane_drop = 36
const lane_pitch = 22

pub data Point { x: Int, y: Int }

// `from` is on the rule's subject, and `to` on its target. `tag_x` is where its number goes.
pub data Route { from: Point, to: Point, lane_y: Int = 0, tag_x: Int = 0 }

pub fn Route.left(self) -> Int { min(@from.x, @to.x) }
pub fn Route.right(self) -> Int { max(@from.x, @to.x) }

// Returns a route for each rule.
pub fn route_rules(dish: Dish, tree: Tree) -> List<Route> {
  var routes = plug_in(dish, tree)
  choose_lanes(edit routes, tree.height + first_lane_drop)
  place_tags(edit routes)
  routes
}

// One end of a rule. `other` is the option at its other end.
type End { rule: Size, other: Size }

// Gives each end of each rule a socket of its own.
fn plug_in(dish: Dish, tree: Tree) -> List<Route> {
  var ends = List.filled(dish.options.size, List<End>())
  for at, rule in dish.rules {
    ends[rule.subject].push(End { rule: at, other: rule.target })
    ends[rule.target].push(End { rule: at, other: rule.subject })
  }

  origin = Point { x: 0, y: 0 }
  var routes = List.filled(dish.rules.size, Route { from: origin, to: origin })
  for option, place in tree.options {
    // Options are numbered from left to right. In this order, one option's links nest and don't
    // cross.
    ends[option].sort_by(
      end => (end.other > option, -end.other, if end.other > option { end.rule } else { -end.rule })
    )
    for socket, end in ends[option] {
      point = Point { x: place.first_socket + socket * socket_pitch, y: place.node.bottom() }
      if dish.rules[end.rule].subject == option {
        routes[end.rule].from = point
      } else {
        routes[end.rule].to = point
      }
    }
  }

  routes
}

// Puts each route in the highest lane with room for it. Short ones go first, so long ones pass
// below.
fn choose_lanes(edit routes: List<Route>, top: Int) {
  by_length =
    List.filled_by(routes.size, at => at).sorted_by(at => routes[at].right() - routes[at].left())
  var lanes = List<List<Route>>()
  for at in by_length {
    edit route = routes[at]
    lane = lanes.find_where(taken => taken.all(other => are_apart(route, other))) else lanes.size
    lanes.grow_to(lane + 1, [])
    route.lane_y = top + lane * lane_pitch
    lanes[lane].push(route)
  }
}

fn are_apart(a: Route, b: Route) -> Bool { a.right() < b.left() or b.right() < a.left() }

// Puts each number in the longest stretch of its lane that no other route crosses.
fn place_tags(edit routes: List<Route>) {
  var drops = List<Point>()
  for route in routes {
    for x in [route.from.x, route.to.x] { drops.push(Point { x, y: route.lane_y }) }
  }

  drops.sort_by(drop => drop.x)
  for edit route in routes {
    var start = route.left(), longest = 0
    for drop in drops[drops.partition_point(each_drop => each_drop.x <= route.left())..] {
      if drop.x > route.right() { break }
      if drop.y < route.lane_y { continue }
      if drop.x - start > longest {
        longest = drop.x - start
        route.tag_x = start + longest / 2
      }

      start = drop.x
    }
  }
}
