// Places the boxes of a dish's tree, in pixels from its top left corner.
//
// Each option has a column that nothing else enters, apart from its own groups. Its links leave
// from sockets on its bottom edge, and drop through a part of that column that's kept clear.
import ./dish { Dish }
import ./lettering { Font }
import ./shapes { link_tags_width }

pub const dish_font = Font { size: 18, is_bold: true }
pub const group_font = Font { size: 13, is_bold: true }
pub const option_font = Font { size: 13 }
pub const caption_font = Font { size: 11 }

pub const socket_pitch = 14
const min_socket_margin = 17
pub const stem_height = 28  // from a box down to its groups
const fan_height = 84       // from a group down to its options
const option_gap = 8
const group_gap = 26
const padding = 8
const min_box_width = 80  // This fits each of the captions.

pub data Node { x: Int = 0, y: Int = 0, width: Int, height: Int, lines: List<Text> }

pub fn Node.center(self) -> Int { @x + @width / 2 }
pub fn Node.bottom(self) -> Int { @y + @height }

pub data OptionNode {
  node: Node,
  first_socket: Int = 0,  // The others follow to its right, `socket_pitch` apart.
  stem: Int = 0,          // This is where the line to the option's groups leaves.
}

pub data Tree { width: Int, height: Int, root: Node, groups: List<Node>, options: List<OptionNode> }

// The room that an option needs. `inner` is the part for its groups, and `margin` is kept clear on
// each side of its sockets.
type Column { margin: Int, sockets: Int = 0, inner: Int = 0, width: Int = 0, next_group_x: Int = 0 }

// The width that's kept clear to the left of an option's groups.
fn Column.corridor(self) -> Int {
  if @sockets == 0 { 0 } else { (@sockets - 1) * socket_pitch + 2 * @margin }
}

pub fn lay_out(dish: Dish) -> Tree {
  // This leaves room for the widest number, and an "or", between the links of any two options.
  margin = max(min_socket_margin, link_tags_width(dish.rules.size, dish.has_choice()) / 2 + 1)
  var columns = List.filled(dish.options.size, Column { margin })
  for rule in dish.rules {
    columns[rule.subject].sockets += 1
    for target in dish.targets(rule) { columns[target].sockets += 1 }
  }

  var tree = Tree {
    width: 0,
    height: 0,
    root: node_for(dish.name, dish_font, wrap_at: 420, min_width: 0, caption_lines: 0),
    groups: dish.groups.map(group => {
      min_width = max(min_box_width, caption_font.width(group.limits_text()) + 2 * padding)
      node_for(group.name, group_font, wrap_at: 130, min_width, caption_lines: 1)
    }),
    options: List.filled_by(dish.options.size, option => {
      min_width = max(min_box_width, columns[option].corridor() + socket_pitch)
      name = dish.options[option].name
      OptionNode { node: node_for(name, option_font, wrap_at: 72, min_width, caption_lines: 1) }
    }),
  }

  tree.root.width += 2 * padding
  tree.place_across(dish, edit columns)
  tree.place_down(dish)
  tree
}

fn node_for(name: Str, font: Font, wrap_at: Int, min_width: Int, caption_lines: Int) -> Node {
  lines = font.wrap(name, wrap_at)
  Node {
    width: max(font.widest(lines) + 2 * padding, min_width).round_up(2),
    height: lines.size * font.line_height()
      + caption_lines * caption_font.line_height()
      + 2 * padding,
    lines,
  }
}

fn side_by_side(options: [Size], columns: [Column]) -> Int {
  options.sum(option => columns[option].width + option_gap) - option_gap
}

fn joined(width: Int, group_width: Int) -> Int {
  if width == 0 { group_width } else { width + group_gap + group_width }
}

fn Tree.place_across(edit self, dish: Dish, edit columns: List<Column>) {
  // Nested groups come later in the list, so going backward measures them before their owners.
  var group_widths = List.filled(dish.groups.size, 0), top_width = 0
  for at, group in reverse dish.groups {
    for option in group.options {
      edit column = columns[option]
      column.width = max(@options[option].node.width, column.corridor() + column.inner)
    }

    width = max(@groups[at].width, side_by_side(group.options, columns))
    group_widths[at] = width
    edit siblings = if group.owner is some(owner) { columns[owner].inner } else { top_width }
    siblings = joined(siblings, width)
  }

  @width = max(@root.width, top_width)
  @root.x = (@width - @root.width) / 2
  var next_top_x = (@width - top_width) / 2
  for at, group in dish.groups {
    edit next_x = if group.owner is some(owner) { columns[owner].next_group_x } else { next_top_x }
    left = replace(edit next_x, next_x + group_widths[at] + group_gap)
    var x = left + (group_widths[at] - side_by_side(group.options, columns)) / 2
    for option in group.options {
      @options[option].place_in(edit columns[option], x)
      x += columns[option].width + option_gap
    }

    // The group goes over the middle of its fan, as far as its own column allows.
    first = @options[group.options[0]].node.center()
    last = @options[group.options[group.options.size - 1]].node.center()
    edit node = @groups[at]
    node.x = ((first + last - node.width) / 2).clamp(left, left + group_widths[at] - node.width)
  }
}

fn OptionNode.place_in(edit self, edit column: Column, left: Int) {
  corridor = column.corridor()
  column.next_group_x = left + corridor + (column.width - corridor - column.inner) / 2
  if corridor > 0 and column.inner > 0 {
    @node.x = left
    @first_socket = left + column.margin
    @stem = left + (corridor + @node.width) / 2
  } else {
    @node.x = left + (column.width - @node.width) / 2
    @first_socket = @node.center() - (column.sockets - 1) * socket_pitch / 2
    @stem = @node.center()
  }
}

// The groups at one depth of nesting, and their options.
type Row { y: Int = 0, group_height: Int = 0, option_height: Int = 0 }

fn Tree.place_down(edit self, dish: Dish) {
  var depths = List<Int>(), rows = List<Row>()
  for at, group in dish.groups {
    depth = if group.owner is some(owner) { depths[dish.options[owner].group] + 1 } else { 0 }
    depths.push(depth)
    rows.grow_to(depth + 1, Row {})
    edit row = rows[depth]
    row.group_height = max(row.group_height, @groups[at].height)
    for option in group.options {
      row.option_height = max(row.option_height, @options[option].node.height)
    }
  }

  @height = @root.bottom()
  for edit row in rows {
    row.y = @height + stem_height
    @height = row.y + row.group_height + fan_height + row.option_height
  }

  for at, group in dish.groups {
    row = rows[depths[at]]
    @groups[at].y = row.y
    @groups[at].height = row.group_height
    for option in group.options {
      @options[option].node.y = row.y + row.group_height + fan_height
      @options[option].node.height = row.option_height
    }
  }
}
