// Puts the whole picture together, as an SVG file.
import markup
import ./analysis { Analysis }
import ./dish { Dish, is_consistent }
import ./draw_links { draw_links }
import ./draw_tree { draw_tree }
import ./marks { blame_clauses, blame_rules }
import ./names { Names }
import ./panels { draw_panels }
import ./report { report }
import ./routes { route_rules }
import ./tree { lay_out }

const style: Html = embed "style.html"
const margin = 28

pub fn draw(dish: Dish, analysis: Analysis) -> Text {
  proved require is_consistent(dish) and analysis.describes(dish)

  tree = lay_out(dish)
  rule_blames = blame_rules(dish, blame_clauses(dish.clauses.size, analysis))
  routes = route_rules(dish, tree, rule_blames)
  names = Names.new(dish)
  entries = report(dish, names, analysis)
  panels = draw_panels(dish, names, entries, rule_blames, room: tree.width)

  width = max(tree.width, panels.width) + 2 * margin
  divider_y = (routes.map(route => route.lane_y).max() else tree.height) + 2 * margin + 8
  height = divider_y + panels.height + 2 * margin
  svg: Html = """
    <svg xmlns="http://www.w3.org/2000/svg" width="{width}" height="{height}" viewBox="0 0 {width} {height}">
    <title>{dish.name}</title>
    {style}<rect class="paper" width="{width}" height="{height}"/>
    <g transform="translate({(width - tree.width) / 2} {margin})">
    {draw_tree(dish, analysis, tree)}{draw_links(dish, routes, rule_blames)}</g>
    <path class="divider" d="M{margin} {divider_y}H{width - margin}"/>
    <g transform="translate({margin} {divider_y + margin})">
    {panels.parts}</g>
    </svg>

    """

  svg.xml()
}
