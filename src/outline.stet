// Builds a dish's groups and options from their lines, nested as they're indented.
import ./dish { Dish, Group, Option, has_enough_options, is_consistent, is_tree }
import ./headings { parse_limits }
import ./lines { Line, is_deeper }
import ./mistake { Mistake }
import ./names { key_of }

type Node = dish | group(Size) | option(Size)

// A line that later lines can still be nested in.
type Level {
  node: Node,
  line: Int,
  indent: Text,
  child_indent: Text? = none,
  child_names: Set<Text> = Set(),
}

// `levels` runs from the dish down to the latest line.
pub type Outline { dish: Dish, levels: List<Level> }

// A group is only checked when its level is closed, since more options may come until then.
pub spec fn Outline.is_sound(self) -> Bool {
  is_tree(@dish.options, @dish.groups)
    and @dish.rules.size == 0
    and @dish.clauses.size == 0
    and (every level in @levels { is_in(level.node, @dish) })
    and (@dish.groups.size > 0 or (@levels.size > 0 and @levels[0].node == :dish))
    and every at, group in @dish.groups {
      has_enough_options(group)
        or any level in @levels { level.node is :group(open) and open == at }
    }
}

spec fn is_in(node: Node, dish: Dish) -> Bool {
  match node {
    :dish => true
    :group(at) => at < dish.groups.size
    :option(at) => at < dish.options.size
  }
}

pub fn Outline.new(name: Str, line: Int) -> Outline {
  claim result.is_sound()

  Outline {
    dish: Dish { name },
    levels: [Level { node: :dish, line, indent: "", child_indent: "" }],
  }
}

// Adds a group if there are `limits`, which are the words after "pick", or else an option.
pub fn Outline.add(edit self, line: Line, name: Str, limits: Str?) {
  proved require @is_sound()
  claim if succeeds { @is_sound() }

  @close_levels_for(line)
  edit parent = @levels[@levels.size - 1]
  if parent.child_indent is some(usual) and usual != line.indent { fail line.mistake(:bad_indent) }
  parent.child_indent = line.indent

  key = key_of(name)
  if key.is_empty() { fail line.mistake(:no_name) }
  if name.has('>') { fail line.mistake(:reserved_sign) }
  if not parent.child_names.add(key) { fail line.mistake(:repeated_name(name)) }

  node = match (parent.node, limits) {
    (:group(group), none) => add_option(edit @dish, name, group)
    (:group(_), some(_)) => fail line.mistake(:group_in_group)
    (:dish, some(words)) => add_group(edit @dish, line, name, none, words)
    (:option(owner), some(words)) => add_group(edit @dish, line, name, owner, words)
    (_, none) => fail line.mistake(:expected_group)
  }

  @levels.push(Level { node, line: line.number, indent: line.indent })
}

// Closes the groups and options that the line isn't indented below.
pub fn Outline.close_levels_for(edit self, line: Line) {
  proved require @is_sound()
  claim if succeeds { @is_sound() }

  while @levels.size > 1 and not is_deeper(line.indent, @levels[@levels.size - 1].indent) {
    @close_level()
  }
}

// Returns the dish, which has no rules yet.
pub fn Outline.finish(take self) -> Dish {
  proved require @is_sound()
  claim if succeeds { is_consistent(result) }

  while not @levels.is_empty() { @close_level() }
  @dish
}

fn Outline.close_level(edit self) {
  proved require @is_sound()
  claim if succeeds { @is_sound() }

  Level { node, line, .. } = @levels.pop() else panic("a level is open")
  match node {
    :dish => if @dish.groups.is_empty() { fail Mistake { line, problem: :no_groups } }
    :group(index) => {
      group = @dish.groups[index]
      if group.options.is_empty() { fail Mistake { line, problem: :no_options } }
      if group.least > group.options.size {
        fail Mistake { line, problem: :too_few_options(group.least, group.options.size) }
      }
    }
    :option(_) => {}
  }
}

fn add_option(edit dish: Dish, name: Str, group: Size) -> Node {
  option = dish.options.size
  dish.options.push(Option { name, group })
  dish.groups[group].options.push(option)
  :option(option)
}

fn add_group(edit dish: Dish, line: Line, name: Str, owner: Size?, limits: Str) -> Node {
  (least, most) = parse_limits(limits) else fail line.mistake(:bad_limits)
  dish.groups.push(Group { name, owner, options: [], least, most })
  :group(dish.groups.size - 1)
}
