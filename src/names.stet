// Tells apart options and groups that share a name, by a path such as "Noodle > Size > Large".
import unicode
import ./dish { Dish }
import ./invisible

pub type Names { options: Directory, groups: Directory }

// Each path runs from a top-level group down to the thing itself.
type Directory { paths: List<List<Text>> = [], by_name: Map<Text, List<Size>> = Map() }
  claim every _, namesakes in @by_name {
    every index in namesakes { index < @paths.size }
  }

pub spec fn Names.option_count(self) -> Int { @options.paths.size }

// Two names are the same if they have the same key. A name that can't be seen has an empty one.
pub fn key_of(name: Str) -> Text {
  if not invisible.has_kept(name) { return unicode.name_key(name) }

  // A name has one space between words, but taking out a joiner that stood alone would leave two.
  unicode.name_key(unicode.words(invisible.without_kept(name)).join(" "))
}

// Leaves one space between words, and none around them.
pub fn tidy(text: Str) -> Text { unicode.words(text).join(" ") }

fn Directory.add(edit self, take path: List<Text>) {
  claim @paths.size == old @paths.size + 1

  @by_name.get_or_insert(key_of(path[path.size - 1]), []).push(@paths.size)
  @paths.push(path)
}

fn Directory.label(self, index: Size) -> Text {
  path = @paths[index]
  name = path[path.size - 1]
  is_shared = @by_name.get(key_of(name)) is some(namesakes) and namesakes.size > 1
  if is_shared { path.join(" > ") } else { name }
}

pub fn Names.new(dish: Dish) -> Names {
  claim result.option_count() == dish.options.size

  var options = Directory {}, groups = Directory {}
  for group, _ in dish.groups { groups.add(path_to_group(dish, group)) }
  for option in dish.options { options.add(groups.paths[option.group] + [option.name]) }
  Names { options, groups }
}

fn path_to_group(dish: Dish, group: Size) -> List<Text> {
  var path: List<Text> = [dish.groups[group].name], owner = dish.groups[group].owner
  while owner is some(index) {
    option = dish.options[index]
    path.extend([option.name, dish.groups[option.group].name])
    owner = dish.parent(index)
  }

  path.reversed()
}

// Returns the option's name, or its whole path if another option has that name too.
pub fn Names.option(self, option: Size) -> Text { @options.label(option) }

pub fn Names.group(self, group: Size) -> Text { @groups.label(group) }

// Returns the options that `reference` could mean.
pub fn Names.matches(self, reference: Str) -> List<Size> {
  claim every option in result { option < @option_count() }

  @options.matches(reference)
}

pub fn Names.group_matches(self, reference: Str) -> List<Size> { @groups.matches(reference) }

// A reference may leave out steps of the path, but a whole path always means just one thing.
fn Directory.matches(self, reference: Str) -> List<Size> {
  claim every index in result { index < @paths.size }

  keys = reference.split('>').map(key_of)
  namesakes = @by_name.get(keys[keys.size - 1]) else return []
  found = namesakes.filter(index => follows(@paths[index], keys))
  exact = found.filter(index => @paths[index].size == keys.size)
  if exact.is_empty() { found } else { exact }
}

// Returns true if the path passes through all of `keys`, in order.
fn follows(path: [Text], keys: [Text]) -> Bool {
  var passed = 0
  for name in path {
    if passed < keys.size and key_of(name) == keys[passed] { passed += 1 }
  }

  passed == keys.size
}
