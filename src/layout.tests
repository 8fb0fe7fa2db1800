// These tests check that nothing on the finished page hides anything else.
import ./dish { Dish, Rule }
import ./helpers { example_dish, svg_of }
import ./lettering { Font }
import ./model
import ./parse { parse }
import ./picture { box_of, links_in, panels_in, picture_in }
import ./svg { Element, Frame, Point, frame_of, read_svg }

// The width is the program's own estimate, since the viewer chooses the font.
fn extent_of(shape: Element) -> Frame {
  frame = shape.frame()
  if shape.name != "text" { return frame }
  size = shape.number("font-size")
  font = Font {
    size: size.to_int_clamped(0, 99),
    is_bold: shape.attribute("font-weight") == "bold",
  }

  width = F64(font.width(shape.text))
  left = frame.left - if shape.attribute("text-anchor") == "middle" { width / 2.0 } else { 0.0 }
  Frame { left, right: left + width, top: frame.top - 0.8 * size, bottom: frame.top + 0.2 * size }
}

fn extent_of_all(part: Element) -> Frame {
  frames = (part.all("rect") + part.all("path") + part.all("text")).map(extent_of)
  frame_of(frames.flat_map(frame => [
    Point { x: frame.left, y: frame.top },
    Point { x: frame.right, y: frame.bottom },
  ]))
}

fn expect_apart(frames: [Frame]) {
  for at, frame in frames {
    expect frames[..at].first_where(other => other.touches(frame)) is none
  }
}

// Returns a frame around each straight piece of the line.
fn pieces_of(line: Element) -> List<Frame> {
  line.strokes.flat_map(
    stroke => List.filled_by(stroke.size - 1, at => frame_of(stroke[at..at + 2]))
  )
}

// A line may end on a box's edge, but can't go inside.
fn enters(piece: Frame, box: Frame) -> Bool {
  piece.left < box.right
    and box.left < piece.right
    and piece.top < box.bottom
    and box.top < piece.bottom
}

// Lines may cross, but two that run along each other look like one.
fn runs_along(a: Frame, b: Frame) -> Bool {
  a.touches(b)
    and ((a.left == a.right and b.left == b.right) or (a.top == a.bottom and b.top == b.bottom))
}

fn expect_clear_page(dish: Dish, steps: Size) {
  page = read_svg(svg_of(dish, steps))
  paper = Frame { left: 0.0, top: 0.0, right: page.number("width"), bottom: page.number("height") }
  expect page.one("paper").frame() == paper
  expect page.attribute("viewbox") == "0 0 {paper.right} {paper.bottom}"

  picture = picture_in(page)
  divider = page.one("divider").frame()
  tree = extent_of_all(picture)
  panels = panels_in(page).filter(panel => panel.children.size > 0).map(extent_of_all)
  expect paper.holds(tree) and tree.bottom < divider.top
  expect panels.all(panel => paper.holds(panel) and panel.top > divider.bottom)
  expect_apart(panels)
  for panel in panels_in(page) {
    words = panel.children.filter(part => part.name == "text").map(extent_of)
    expect_apart(words + panel.all("rect").map(extent_of))
  }

  expect_clear_picture(picture)
}

fn expect_clear_picture(picture: Element) {
  boxes = picture.all("box").map(extent_of)
  expect_apart(picture.all("rect").map(extent_of))
  expect_apart(picture.all("text").map(extent_of))
  for kind in ["dish", "option", "picks"] {
    for part in picture.all(kind) {
      expect part.all("text").all(text => part.one("rect").frame().holds(extent_of(text)))
    }
  }

  for group in picture.all("group") {
    words = group.children.filter(part => part.name == "text") + group.one("caption").all("text")
    expect words.all(text => box_of(group).holds(extent_of(text)))
    expect_arc_across_fan(group)
  }

  branches = picture.all("branch").flat_map(pieces_of)
  expect branches.all(piece => not boxes.any(box => enters(piece, box)))

  var obstacles = boxes + picture.all("picks").map(extent_of_all)
  links = links_in(picture)
  tags = links.map(link => link.all("rect").map(extent_of))
  var earlier = List<Frame>(), gaps = List<Frame>()
  for at, link in links {
    pieces = link.all("wire").flat_map(pieces_of)
    other_tags = (tags[..at] + tags[at + 1..]).flat_map(frames => frames)
    for piece in pieces {
      expect not obstacles.any(box => enters(piece, box))
      expect not branches.any(branch => branch.touches(piece))
      expect not earlier.any(other => runs_along(piece, other))
      expect not other_tags.any(tag => tag.touches(piece))
    }

    // A number or an "or" sits on its own link, and so does the gap that it leaves in those that it
    // crosses. Neither tag covers one of the link's own branches.
    for index, text in link.all("text") {
      tag = tags[at][index]
      expect tag.holds(extent_of(text))
      expect pieces.any(piece => piece.holds(frame_of([tag.center()])))
      expect not pieces.any(piece => piece.left == piece.right and tag.touches(piece))
    }

    gap = link.one("gap").frame()
    lane = pieces.filter(piece => piece.top == piece.bottom)
    expect lane.all(piece => gap.holds(piece))
    expect lane.any(piece => piece.left == gap.left) and lane.any(piece => piece.right == gap.right)
    expect link.all("path")[0].classes == ["gap"]

    // A link that it crosses is painted first, or there'd be no gap, and the two would seem to
    // join.
    expect not pieces.any(piece => gaps.any(other => other.touches(piece)))
    gaps.push(gap)
    earlier.append(pieces)
  }
}

// The arc hangs from the group's box and crosses all of its branches, with its tag just below.
fn expect_arc_across_fan(group: Element) {
  box = box_of(group)
  hub = Point { x: box.center().x, y: box.bottom }
  [[left, right]] = group.one("arc").strokes else panic("an arc has two ends")
  expect [left, right].all(end => (end.x - hub.x).hypot(end.y - hub.y) < 40.0)
  for branch in group.one("branch").strokes {
    if branch[0] != hub { continue }
    expect angle(hub, left) - 0.01 < angle(hub, branch[1]) < angle(hub, right) + 0.01
    expect group.one("picks").one("rect").frame().bottom < branch[1].y
  }

  tag = group.one("picks").one("rect").frame()
  expect tag.center().x == hub.x and tag.top > max(left.y, right.y)
}

// The angle is from straight down.
fn angle(from: Point, to: Point) -> F64 { (to.x - from.x).atan2(to.y - from.y) }

test "nothing in the example hides anything else" {
  expect_clear_page(example_dish(), steps: each(0, 10_000_000))
}

test "nothing on a page hides anything else" (seed: u32) {
  expect_clear_page(model.wordy_dish(seed), steps: 10_000_000)
}

test "nothing is hidden when there are over a hundred rules" {
  var dish = model.wordy_dish(u32(each(0..4)))
  for n in 0..120 {
    subject = n % dish.options.size
    target = (subject + 1 + n / 7 % (dish.options.size - 1)) % dish.options.size
    dish.add_rule(Rule { subject: Size(subject), demand: :all_of, items: [:option(Size(target))] })
  }

  expect_clear_page(dish, steps: 0)
}

test "a number with four digits doesn't cover the links beside it" {
  var text = "Dish: D\nTop: pick any\n x\n y\n" + "x needs y\n".repeat(1000)
  for depth in 0..5 {
    indent = "  ".repeat(depth)
    text += "{indent}G{depth}: pick 1\n{indent} o{depth}\n"
  }

  // These links cross as closely as any can.
  expect_clear_page(parse(text + "o0 needs o2\no1 needs o3"), steps: 0)
}

test "an \"or\" doesn't cover the links beside it" {
  var text = "Dish: D\n"
  for depth in 0..5 {
    indent = "  ".repeat(depth)
    text += "{indent}G{depth}: pick 1\n{indent} o{depth}\n"
  }

  expect_clear_page(parse(text + "o0 needs o1 or o3\no1 needs o0, o2 or o4\n".repeat(60)), steps: 0)
}
