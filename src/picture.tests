// Reads a diagram as staff do: by its words, its shapes and what its lines touch. Classes only say
// which part is which, and none of the code that draws is called.
import ./dish { Demand, Dish, Group, Item, Option, Rule }
import ./paint { Hue, hue_of, is_dashed }
import ./svg { Element, Frame, Point }
import ./verdict { Verdict }

// Returns the tree and its links, without the panels.
pub fn picture_in(page: Element) -> Element { page.children.filter(child => child.name == "g")[0] }

// Returns the panels, from left to right. Each one's first part is its title.
pub fn panels_in(page: Element) -> List<Element> {
  page.children.filter(child => child.name == "g")[1].children
}

pub fn box_of(part: Element) -> Frame { part.one("box").frame() }

pub fn name_of(part: Element) -> Text {
  part.children.filter(child => child.name == "text").map(line => line.text).join(" ")
}

pub fn caption_of(part: Element) -> Text {
  part.all("caption").map(small => small.words()).join("")
}

pub fn says_or(link: Element) -> Bool { link.words().ends_with(" or") }

pub fn number_of(link: Element) -> Int {
  link.words().trim_suffix(" or").to_int() else panic("a rule has a number")
}

// Returns the links in the order that they're painted.
pub fn links_in(picture: Element) -> List<Element> {
  picture.children.filter(child => child.classes.has("rule") or child.classes.has("fork"))
}

pub fn links_by_number(picture: Element) -> List<Element> {
  links = links_in(picture).sorted_by(number_of)
  expect links.map(number_of) == List.filled_by(links.size, at => at + 1)
  links
}

// Returns the dish that the picture shows.
pub fn dish_in(picture: Element) -> Dish {
  root = picture.one("dish")
  boxes = picture.all("option").map(box_of)
  groups = picture.all("group").map(group => read_group(group, box_of(root), boxes))
  var options = List<Option>()
  for at, option in picture.all("option") {
    group = groups.find_where(each_group => each_group.options.has(at))
      else panic("an option has a group")
    options.push(Option { name: name_of(option), group })
  }

  var dish = Dish { name: name_of(root), options, groups }
  for link in links_by_number(picture) { dish.add_rule(read_link(link, boxes)) }
  dish
}

fn read_group(group: Element, root: Frame, boxes: [Frame]) -> Group {
  box = box_of(group)
  branches = group.one("branch").strokes
  [stem] = branches.filter(line => is_on_top(last_of(line), box)) else panic("a group has a stem")
  fan = branches.filter(line => is_under(line[0], box))
  expect fan.size == branches.size - 1

  (least, most) = read_limits(caption_of(group))
  Group {
    name: name_of(group),
    owner: if is_under(stem[0], root) { none } else { box_above(stem[0], boxes) },
    options: fan.map(line => {
      boxes.find_where(option => is_on_top(last_of(line), option))
        else panic("a branch ends at a box")
    }),
    least,
    most,
  }
}

fn read_limits(caption: Str) -> (Size, Size?) {
  match caption.words().list() {
    ["pick", "any"] => (0, none)
    ["pick", "at", "least", least] => (count(least), none)
    ["pick", "up", "to", most] => (0, count(most))
    ["pick", least, "to", most] => (count(least), count(most))
    ["pick", exactly] => (count(exactly), count(exactly))
    else => panic("{caption} gives a group's limits")
  }
}

fn count(digits: Str) -> Size { Size(digits.to_int() else panic("{digits} is a number")) }

pub type End = dot | arrowhead | bar | circle

// An arrowhead has one corner at its tip, which has to be nearer than the others to `target`. A
// circle is two curves, there and back.
pub fn end_shape(corners: [Point], target: Point) -> End {
  if corners is [start, _, end] and start == end { return :circle }
  match corners.map(corner => (corner.x - target.x).hypot(corner.y - target.y)).sorted_by(d => d) {
    [_, _] => :dot
    [tip, second, third] if tip < second and second == third => :arrowhead
    [_, _, _, _] => :bar
    else => panic("a link ends in a known shape")
  }
}

// An arrow starts at the option that needs the others, and a circle is at the one that excludes
// several. An exclusion of one looks the same from each end, so it's read from where its wire
// starts. The items are from left to right.
fn read_link(link: Element, boxes: [Frame]) -> Rule {
  trails = trails_of(link)
  start = trails[0].points[0]
  subject = box_above(start, boxes)
  (demand, shape): (Demand, End) = match end_at(start, link, boxes[subject]) {
    :dot if says_or(link) => (:one_of, :arrowhead)
    :dot => (:all_of, :arrowhead)
    :bar if trails.size == 1 => (:none_of, :bar)
    :circle if trails.size > 1 => (:none_of, :bar)
    else => panic("a link starts with the shape for its kind")
  }

  expect says_or(link) == (demand == :one_of)
  items = trails.map(trail => {
    tip = last_of(trail.points)
    target = box_above(tip, boxes)
    expect trail.points[0] == start and end_at(tip, link, boxes[target]) == shape
    Item.option(target)
  })

  Rule { subject, demand, items }
}

// The way from a link's subject to the tip of one branch, and the color that it has there.
data Trail { points: List<Point>, hue: Hue }

// Follows each branch back, along the wires that it forks from. Returns them from left to right.
fn trails_of(link: Element) -> List<Trail> {
  var trails = List<Trail>()
  for wire in reverse link.all("wire") {
    [points] = wire.strokes else panic("a wire is unbroken")
    before: List<Point> = if trails.is_empty() {
      []
    } else {
      trails.filter_map(trail => way_to(points[0], trail)).first()
        else panic("a branch joins its link")
    }

    trails.push(Trail { points: before + points, hue: hue_of(wire, "stroke") })
  }

  trails.sorted_by(trail => last_of(trail.points).x)
}

// Returns the trail's corners before the point, if it passes through it.
fn way_to(point: Point, trail: Trail) -> List<Point>? {
  for at in 1..trail.points.size {
    if svg.frame_of(trail.points[at - 1..at + 1]).holds(svg.frame_of([point])) {
      return trail.points[..at]
    }
  }

  none
}

fn end_at(tip: Point, link: Element, box: Frame) -> End {
  spot = Frame { left: tip.x, right: tip.x, top: box.bottom, bottom: box.bottom + 3.0 }
  [corners] = link.all("end")
      .flat_map(end => end.strokes)
      .filter(shape => svg.frame_of(shape).touches(spot))
    else panic("each end of a wire has one shape")
  end_shape(corners, Point { x: tip.x, y: box.bottom })
}

// Returns the shapes at the ends of a link's wires, from left to right.
pub fn ends_of(link: Element) -> List<End> {
  link.all("end")
    .flat_map(end => end.strokes)
    .sorted_by(corners => svg.frame_of(corners).left)
    .map(corners => end_shape(corners, Point { x: svg.frame_of(corners).center().x, y: 0.0 }))
}

fn box_above(point: Point, boxes: [Frame]) -> Size {
  boxes.find_where(box => is_under(point, box)) else panic("a line leaves from a box")
}

// A line may stop a little short of a box, where an arrowhead covers it.
fn is_under(point: Point, box: Frame) -> Bool {
  box.left < point.x < box.right and box.bottom <= point.y <= box.bottom + 3.0
}

fn is_on_top(point: Point, box: Frame) -> Bool {
  box.left < point.x < box.right and point.y == box.top
}

fn last_of(line: [Point]) -> Point { line[line.size - 1] }

// How an option's box, or a rule's number, stands out. The page has to have been painted.
pub data Look {
  outline: Hue,
  fill: Hue = :plain,
  is_dashed: Bool = false,
  is_crossed: Bool = false,
}

pub fn look_of(part: Element) -> Look {
  looks = part.all("rect").map(rect => look_of_rect(rect, part))
  expect looks == List.filled(if says_or(part) { 2 } else { 1 }, looks[0])
  looks[0]
}

fn look_of_rect(rect: Element, part: Element) -> Look {
  Look {
    outline: hue_of(rect, "stroke"),
    fill: hue_of(rect, "fill"),
    is_dashed: is_dashed(rect),
    is_crossed: part.all("path").any(path => crosses_out(path, rect.frame())),
  }
}

// This is README.md's table of marks.
pub table mark_for(verdict: Verdict) -> (Str, Look) {
  :free        => ("", Look { outline: :plain })
  :impossible  => ("impossible", Look { outline: :red, is_crossed: true })
  :unavoidable => ("unavoidable", Look { outline: :amber, fill: :amber })
  :implied     => ("forced here", Look { outline: :amber })
  :undecided   => ("undecided", Look { outline: :violet, is_dashed: true })
}

pub fn verdicts_in(picture: Element) -> List<Verdict> {
  picture.all("option").map(option => {
    Verdict.all.first_where(
      verdict => mark_for(verdict) == (caption_of(option)[..], look_of(option))
    ) else panic("an option has a known mark")
  })
}

fn crosses_out(path: Element, box: Frame) -> Bool {
  [[a, b], [c, d]] = path.strokes else return false
  hue_of(path, "stroke") == :red
    and box.holds(path.frame())
    and svg.frame_of([a, b]) == svg.frame_of([c, d])
    and svg.frame_of([a, b]).holds(svg.frame_of([box.center()]))
    and (b.x - a.x) * (b.y - a.y) * (d.x - c.x) * (d.y - c.y) < 0.0
}

// Returns the color of each link's number, in their order.
pub fn link_hues(picture: Element) -> List<Hue> { branch_hues(picture).map(gravest) }

// Returns the colors of each link's branches, from left to right. Its number, and each stretch of
// wire, has the gravest color of the branches that share it.
pub fn branch_hues(picture: Element) -> List<List<Hue>> {
  links_by_number(picture).map(link => {
    trails = trails_of(link)
    number = link.all("rect")[0].frame().center()
    for at, wire in link.all("wire") {
      hue = hue_of(wire, "stroke")
      expect hue_of(link.all("end")[at], "fill") == hue
      if way_to(number, Trail { points: wire.strokes[0], hue }) is not none {
        expect look_of(link).outline == hue
      }

      for step in 1..wire.strokes[0].size {
        middle = svg.frame_of(wire.strokes[0][step - 1..step + 1]).center()
        sharing = trails.filter(trail => way_to(middle, trail) is not none)
        expect gravest(sharing.map(trail => trail.hue)) == hue
      }
    }

    hues = trails.map(trail => trail.hue)
    expect look_of(link).outline == gravest(hues)
    hues
  })
}

fn gravest(hues: [Hue]) -> Hue {
  [Hue.red, :amber, :violet].first_where(hue => hues.has(hue)) else :plain
}

pub fn has_filled_arc(part: Element) -> Bool {
  part.all("path").any(path => paint.color_of(path, "fill") is not none)
}
