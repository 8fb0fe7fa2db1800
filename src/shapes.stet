// The small pieces of SVG that the diagram is made of.
import markup
import ./lettering { Font }
import ./tree { Node, caption_font }

pub const tag_height = 18
const tag_font = Font { size: 11, is_bold: true }

pub type Anchor = start | middle

// Draws one line of text, with its middle at the height `y`.
pub fn label(text: Str, font: Font, x: Int, y: Int, anchor: Anchor = :middle) -> Html {
  weight = if font.is_bold { "bold" } else { "normal" }
  baseline = y + font.size * 36 / 100
  """
    <text x="{x}" y="{baseline}" font-size="{font.size}" font-weight="{weight}" text-anchor="{anchor}">{text}</text>
    """
}

pub fn box(node: Node, radius: Int) -> Html {
  """
    <rect class="box" x="{node.x}" y="{node.y}" width="{node.width}" height="{node.height}" rx="{radius}"/>
    """
}

// Draws the node's name in the middle of its box, with the caption below unless that's empty.
pub fn box_label(node: Node, font: Font, caption: Str = "") -> Html {
  caption_height = if caption.is_empty() { 0 } else { caption_font.line_height() }
  var y = node.y + (node.height - node.lines.size * font.line_height() - caption_height) / 2
  var drawn: Html = ""
  for line in node.lines {
    drawn.add(label(line, font, node.center(), y + font.line_height() / 2))
    y += font.line_height()
  }

  if not caption.is_empty() {
    small = label(caption, caption_font, node.center(), y + caption_height / 2 + 1)
    drawn.add("<g class='caption'>{small}</g>")
  }

  drawn
}

pub fn tag_width(text: Str) -> Int { max(tag_font.width(text) + 10, tag_height).round_up(2) }

// Draws a short text in a rounded outline, centered on (x, y).
pub fn tag(text: Str, x: Int, y: Int) -> Html {
  width = tag_width(text)
  """
    <rect x="{x - width / 2}" y="{y - tag_height / 2}" width="{width}" height="{tag_height}" rx="{tag_height / 2}"/>{label(text, tag_font, x, y)}
    """
}

const tag_gap = 4

// The room that a link's number takes, with its "or" if it needs just one of several options.
pub fn link_tags_width(number: Int, is_choice: Bool) -> Int {
  tag_width("{number}") + if is_choice { tag_gap + tag_width("or") } else { 0 }
}

// Draws them side by side, centered on (x, y).
pub fn link_tags(number: Int, is_choice: Bool, x: Int, y: Int) -> Html {
  half = link_tags_width(number, is_choice) / 2
  var drawn = tag("{number}", x - half + tag_width("{number}") / 2, y)
  if is_choice { drawn.add(tag("or", x + half - tag_width("or") / 2, y)) }
  drawn
}
