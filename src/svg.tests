// Reads an SVG file back as the shapes that a viewer would paint, each at its place on the page. It
// knows only the parts of SVG that diagrams use, and panics at the rest.
import html

pub data Point { x: F64, y: F64 }

pub data Frame { left: F64, top: F64, right: F64, bottom: F64 }

pub fn Frame.center(self) -> Point {
  Point { x: (@left + @right) / 2.0, y: (@top + @bottom) / 2.0 }
}

pub fn Frame.holds(self, other: Frame) -> Bool {
  @left <= other.left and other.right <= @right and @top <= other.top and other.bottom <= @bottom
}

pub fn Frame.touches(self, other: Frame) -> Bool {
  @left <= other.right and other.left <= @right and @top <= other.bottom and other.top <= @bottom
}

pub fn frame_of(points: [Point]) -> Frame {
  var frame = Frame { left: points[0].x, top: points[0].y, right: points[0].x, bottom: points[0].y }
  for point in points {
    frame.left = min(frame.left, point.x)
    frame.top = min(frame.top, point.y)
    frame.right = max(frame.right, point.x)
    frame.bottom = max(frame.bottom, point.y)
  }

  frame
}

// Each stroke is a run of joined points. A curve is kept as its two ends, a rect as two opposite
// corners, and a text as its anchor.
pub data Element {
  name: Text,
  classes: List<Text> = [],
  attributes: Map<Text, Text> = Map(),
  text: Text = "",
  strokes: List<List<Point>> = [],
  children: List<Element> = [],
}

pub fn Element.frame(self) -> Frame { frame_of(@strokes.flat_map(stroke => stroke)) }

// Returns all that's below this element with this name or class, in the order that it's painted.
pub fn Element.all(self, kind: Str) -> List<Element> {
  var found = List<Element>()
  for child in @children {
    if child.name == kind or child.classes.has(kind) { found.push(child) }
    found.append(child.all(kind))
  }

  found
}

pub fn Element.one(self, kind: Str) -> Element {
  [only] = @all(kind) else panic("there's exactly one {kind}")
  only
}

pub fn Element.words(self) -> Text { @all("text").map(line => line.text).join(" ") }

pub fn Element.attribute(self, name: Str) -> Text {
  @attributes.get(name) else panic("there's a {name}")
}

pub fn Element.number(self, name: Str) -> F64 { number(@attribute(name)) }

fn number(text: Str) -> F64 { text.to_float() else panic("{text} is a number") }

type Transform { x: F64 = 0.0, y: F64 = 0.0, scale: F64 = 1.0 }

fn Transform.apply(self, point: Point) -> Point {
  Point { x: @x + @scale * point.x, y: @y + @scale * point.y }
}

fn Transform.then(self, steps: Str) -> Transform {
  var next = self
  for step in steps.split(')') {
    match step.replace("(", " ").words().list() {
      [] => {}
      ["translate", x, y] => {
        origin = next.apply(Point { x: number(x), y: number(y) })
        next = Transform { x: origin.x, y: origin.y, scale: next.scale }
      }
      ["scale", factor] => next.scale *= number(factor)
      else => panic("{step} is a known transform")
    }
  }

  next
}

pub fn read_svg(source: Str) -> Element {
  var open: List<Element> = [Element { name: "file" }], transforms: List<Transform> = [Transform {}]
  for token in html.tokens(source) {
    match token {
      :start(tag) => {
        transform = transforms[transforms.size - 1].then(tag.get("transform") else "")
        element = new_element(tag, transform)
        if tag.is_self_closing {
          open[open.size - 1].children.push(element)
        } else {
          open.push(element)
          transforms.push(transform)
        }
      }
      :end(name) => {
        element = open.pop() else panic("an element is open")
        expect element.name == name
        _ = transforms.pop()
        open[open.size - 1].children.push(element)
      }
      :text(text) => open[open.size - 1].text += text
      :comment(_) => {}
    }
  }

  expect open.size == 1 and open[0].children.size == 1
  take open[0].children.remove(0)
}

fn new_element(tag: html.Tag, transform: Transform) -> Element {
  var element = Element {
    name: tag.name,
    classes: (tag.get("class") else "").words().map(class => copy class),
    attributes: Map.of_pairs(tag.attributes),
  }

  at = Point { x: number(tag.get("x") else "0"), y: number(tag.get("y") else "0") }
  strokes: List<List<Point>> = match tag.name {
    "rect" => [
      [at, Point { x: at.x + element.number("width"), y: at.y + element.number("height") }],
    ]
    "text" => [[at]]
    "path" => trace_path(element.attribute("d"))
    "svg" | "title" | "style" | "g" => []
    else => panic("{tag.name} is a known element")
  }

  element.strokes = strokes.map(stroke => stroke.map(point => transform.apply(point)))
  element
}

fn trace_path(path: Str) -> List<List<Point>> {
  var strokes = List<List<Point>>(), at = Point { x: 0.0, y: 0.0 }, rest = path
  while not rest.is_empty() {
    end = 1 + (rest.bytes[1..].find_where(byte => byte.is_letter()) else rest.size - 1)
    at = match (rest[..1], rest[1..end].replace("-", " -").words().map(number)) {
      ("M" | "L", [x, y]) => Point { x, y }
      // Only a short counterclockwise arc is read, so one that runs left to right bulges down.
      ("A", [_, _, _, is_long, is_clockwise, x, y])
        if is_long == 0.0 and is_clockwise == 0.0 => Point { x, y }
      ("l", [x, y]) | ("q", [_, _, x, y]) | ("a", [_, _, _, _, _, x, y]) => Point {
        x: at.x + x,
        y: at.y + y,
      }
      ("H", [x]) => Point { x, y: at.y }
      ("h", [x]) => Point { x: at.x + x, y: at.y }
      ("V", [y]) => Point { x: at.x, y }
      ("v", [y]) => Point { x: at.x, y: at.y + y }
      ("Z", []) => at
      else => panic("{rest[..end]} is a known step")
    }

    if rest[0] == 'M' { strokes.push([]) }
    if rest[0] != 'Z' { strokes[strokes.size - 1].push(at) }
    rest = rest[end..]
  }

  strokes
}

test "shapes are read at their places on the page" {
  page = read_svg("""
    <svg><g transform="translate(10 20)"><g transform="translate(1 0) scale(2)">
    <path d="M0 0h5V3l-1-1ZM1 1"/><text x="1" y="1">a &amp; b</text></g></g></svg>
    """)

  expect page.one("path").strokes.map(stroke => stroke.map(point => (point.x, point.y)))
    == [[(11.0, 20.0), (21.0, 20.0), (21.0, 26.0), (19.0, 24.0)], [(13.0, 22.0)]]
  expect page.words() == "a & b"
}
