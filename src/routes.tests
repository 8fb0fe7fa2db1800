import ./marks { Blame, blame_rules }
import ./model
import ./parse { parse }
import ./tree { Node, lay_out }

fn is_under(point: Point, node: Node) -> Bool {
  point.y == node.bottom() and node.x < point.x < node.x + node.width
}

fn unblamed_routes(dish: Dish, tree: Tree) -> List<Route> {
  route_rules(dish, tree, blame_rules(dish, dish.clauses.map(_ => Blame.innocent)))
}

fn ends_of(route: Route) -> List<Point> { [route.from] + route.to }

fn crosses(route: Route, other: Route, by_x: Int) -> Bool {
  other.lane_y > route.lane_y and ends_of(other).any(end => end.x == by_x)
}

test "links that can nest don't cross, and those that are apart share a lane" {
  dish = parse("Dish: D\nG: pick any\n a\n b\n c\na needs c\na needs b\nb needs c\nc excludes a")
  routes = unblamed_routes(dish, lay_out(dish))
  expect routes[1].lane_y == routes[2].lane_y
  for route in routes {
    for x in route.left..=route.right { expect not routes.any(other => crosses(route, other, x)) }
  }
}

test "a link joins its two options, and hides no box, link or number" (seed: u32) {
  dish = model.wordy_dish(seed)
  tree = lay_out(dish)
  routes = unblamed_routes(dish, tree)
  nodes = tree.groups + tree.options.map(option => option.node)
  expect Set.of(routes.flat_map(ends_of).map(end => end.x)).size
    == dish.rules.sum(rule => 1 + model.options_of(rule, dish).size)
  for at, route in routes {
    expect is_under(route.from, tree.options[dish.rules[at].subject].node)
    for branch, target in model.options_of(dish.rules[at], dish) {
      expect is_under(route.to[branch], tree.options[target].node)
    }

    xs = ends_of(route).map(end => end.x)
    expect xs.min() == route.left and xs.max() == route.right
    expect route.lane_y > tree.height
    for end in ends_of(route) {
      expect nodes.all(
        node => node.bottom() <= end.y or end.x < node.x or end.x > node.x + node.width
      )
    }

    for other in routes[..at] {
      expect other.lane_y != route.lane_y or other.right < route.left or route.right < other.left
    }

    expect route.left + 15 < route.tag_x < route.right - 15
    for x in route.tag_x - 15..=route.tag_x + 15 {
      expect not routes.any(other => crosses(route, other, x))
    }
  }
}
