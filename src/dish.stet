// A dish, as the menu staff set it up. Options and groups are named by their positions in its
// lists.

// Options and groups are in the order of the file, so each comes before all that's nested in it.
pub data Dish {
  name: Text,
  options: List<Option> = [],
  groups: List<Group> = [],
  rules: List<Rule> = [],
}

pub data Option { name: Text, group: Size }

pub data Group {
  name: Text,
  owner: Size?,  // The option that this group is offered with, or none if it's always offered.
  options: List<Size>,
  least: Size,
  most: Size?,  // This is none if there's no upper limit.
}

pub type RuleKind = needs | excludes
pub data Rule { subject: Size, kind: RuleKind, target: Size }

// Returns the option that `option` is nested in.
pub fn Dish.parent(self, option: Size) -> Size? { @groups[@options[option].group].owner }

// Returns the most picks that the group would allow if there were no rules.
pub fn Group.most_as_written(self) -> Size { min(@most else @options.size, @options.size) }

// Returns the group's limits in the words of a dish's file.
pub fn Group.limits_text(self) -> Text {
  match (@least, @most) {
    (0, none) => "pick any"
    (least, none) => "pick at least {least}"
    (least, some(most)) if least == most => "pick {least}"
    (0, some(most)) => "pick up to {most}"
    (least, some(most)) => "pick {least} to {most}"
  }
}
