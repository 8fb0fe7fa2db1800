import ./model
import ./parse { parse }

fn are_apart(a: Node, b: Node) -> Bool {
  a.x + a.width < b.x or b.x + b.width < a.x or a.bottom() < b.y or b.bottom() < a.y
}

test "a group is centered over its options, under the dish" {
  tree = lay_out(parse("Dish: D\nG: pick 1\n a\n b\n c"))
  expect tree.options.map(option => option.node.x) == [0, 88, 176] and tree.width == 256
  expect tree.root.center() == 128 and tree.groups[0].center() == 128
}

test "a fan stays even when one option's column is much wider" {
  tree = lay_out(parse("Dish: D\nG: pick 1\n a\n b\n  H: pick 1\n   c\n   d\n   e\na needs b"))
  expect tree.groups[0].center() * 2
    == tree.options[0].node.center() + tree.options[1].node.center()
}

test "boxes are inside the tree, below their parents and clear of each other" (seed: u32) {
  dish = model.wordy_dish(seed)
  tree = lay_out(dish)
  nodes = [tree.root] + tree.groups + tree.options.map(option => option.node)
  for at, node in nodes {
    expect node.x >= 0 and node.x + node.width <= tree.width
    expect node.y >= 0 and node.bottom() <= tree.height
    expect nodes[..at].all(other => are_apart(node, other))
  }

  for at, group in dish.groups {
    parent = if group.owner is some(owner) { tree.options[owner].node } else { tree.root }
    expect parent.bottom() < tree.groups[at].y
    expect group.options.all(option => tree.groups[at].bottom() < tree.options[option].node.y)
  }

  for at, option in tree.options {
    expect option.node.lines.join(" ") == dish.options[at].name
    expect option_font.widest(option.node.lines) < option.node.width
  }
}
