// Applies a picture's style sheet as a viewer does, and names the colors that come of it. It knows
// only selectors of names, classes and descendants.
import colors { Color }
import ./svg { Element }

// One step of a selector, such as `.rule.forbids` or `text`, or an element that it's matched with.
type Kind { name: Text, classes: List<Text> }

type Style { selector: List<Kind>, settings: List<(Text, Text)> }

// Returns the page with what each element's styles set, or it inherits, among its attributes.
pub fn painted(take page: Element) -> Element {
  styles = read_styles(page.one("style").text).sorted_by(
    style => (
      style.selector.sum(step => step.classes.size),
      style.selector.count(step => not step.name.is_empty()),
    )
  )

  defaults = Map<Text, Text>.of_pairs([("fill", "#000"), ("stroke", "none"), ("color", "#000")])
  paint(edit page, styles, [], defaults)
  page
}

fn read_styles(sheet: Str) -> List<Style> {
  var styles = List<Style>()
  for block in sheet.trim().trim_suffix("}").split('}') {
    (selectors, some(body)) = block.cut('{') else panic("a style has settings")
    settings = body.split(';').map(read_setting)
    for selector in selectors.split(',') {
      styles.push(Style { selector: selector.words().map(read_kind), settings })
    }
  }

  styles
}

fn read_setting(setting: Str) -> (Text, Text) {
  (name, some(value)) = setting.cut(':') else panic("a setting has a value")
  (name.trim(), value.trim())
}

fn read_kind(step: Str) -> Kind {
  expect step.bytes.all(byte => byte.is_letter() or byte is '.' | '-')
  parts = step.split('.').map(part => copy part)
  Kind { name: parts[0], classes: parts[1..] }
}

fn paint(edit element: Element, styles: [Style], above: [Kind], take settings: Map<Text, Text>) {
  path = above + [Kind { name: element.name, classes: element.classes }]
  for style in styles {
    if not selects(style.selector, path) { continue }
    for (name, value) in style.settings { settings[name] = value }
  }

  for name, value in settings { element.attributes[name] = value }
  for edit child in element.children { paint(edit child, styles, path, settings) }
}

fn selects(selector: [Kind], path: [Kind]) -> Bool {
  if not selector[selector.size - 1].fits(path[path.size - 1]) { return false }
  var passed = 0
  for ancestor in path[..path.size - 1] {
    if passed < selector.size - 1 and selector[passed].fits(ancestor) { passed += 1 }
  }

  passed == selector.size - 1
}

fn Kind.fits(self, element: Kind) -> Bool {
  (@name.is_empty() or @name == element.name) and @classes.all(class => element.classes.has(class))
}

// `part` is "fill" or "stroke". Returns none if that part isn't painted.
pub fn color_of(shape: Element, part: Str) -> Color? {
  value = shape.attribute(part)
  if value == "none" { return none }
  colors.parse(if value == "currentColor" { shape.attribute("color") } else { value })
    else panic("{value} is a color")
}

// Grays and pale tints are plain.
pub type Hue = plain | red | amber | violet

pub fn hue_of(shape: Element, part: Str) -> Hue {
  color = color_of(shape, part) else return :plain
  (_, a, b) = color.to_oklab()
  if a.hypot(b) < 0.08 { return :plain }
  match b.atan2(a).to_degrees().to_int_clamped(-180, 180) {
    15..=40 => :red
    55..=100 => :amber
    -80..=-50 => :violet
    else => panic("{color} is a color that README.md gives a meaning")
  }
}

pub fn lightness_of(shape: Element, part: Str) -> F64? { color_of(shape, part)?.to_oklab().0 }

pub fn is_dashed(shape: Element) -> Bool { shape.attributes.has("stroke-dasharray") }

test "the more specific style wins, and colors are inherited" {
  page = painted(svg.read_svg("""
    <svg><style>.a.b \{ color: #c00 } .b \{ color: #64b } g path, x \{ stroke: currentColor }</style>
    <g class="a b"><path d=""/></g><g class="b"><path d=""/></g><path class="b" d=""/></svg>
    """))

  expect page.all("path").map(path => hue_of(path, "stroke")) == [:red, :violet, :plain]
}
