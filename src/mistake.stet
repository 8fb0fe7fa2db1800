// The mistakes that a dish's file can have, and their messages.

pub data Mistake { line: Int, problem: Problem }

pub type Problem =
  | refused_character(Char)
  | no_dish_name
  | no_groups
  | no_name
  | bad_indent
  | bad_limits
  | expected_group
  | group_in_group
  | repeated_name(Text)
  | no_options
  | too_few_options(least: Size, options: Size)
  | reserved_sign
  | hidden_heading
  | wrapped_rule
  | indented_rule
  | bad_rule
  | unknown_option(Text)
  | unknown_group(item: Text)
  | ambiguous_option(name: Text, example: Text)
  | ambiguous_group(name: Text, example: Text)
  | ambiguous_list
  | all_or_one
  | rule_on_itself

pub fn Problem.message(self) -> Text {
  match self {
    :refused_character(c) => "the invisible character U+{Int(c).hex(4).upper_ascii()} isn't allowed"
    :no_dish_name => "the file has to begin with the dish's name, as in \"Dish: Ramen\""
    :no_groups => "the dish has no groups, such as \"Broth: pick 1\""
    :no_name => "a name is missing"
    :bad_indent => "this line's indent doesn't match the lines above it"
    :bad_limits =>
      "expected \"pick 1\", \"pick 1 to 3\", \"pick up to 3\", \"pick at least 1\" or \"pick any\""
    :expected_group =>
      "expected a group, such as \"Broth: pick 1\", with its options indented below"
    :group_in_group => "a group can be nested in an option, but not directly in another group"
    :repeated_name(name) => "\"{name}\" is already listed here"
    :no_options => "this group has no options indented below it"
    :too_few_options(least, options) => "this group asks for {least} picks, but only has {options}"
    :reserved_sign => "a name can't contain \">\""
    :hidden_heading =>
      "a group's name can't begin with this \"#\". To comment out a group, its options need one too"
    :wrapped_rule =>
      "this line is indented below a rule. A rule goes on one line, and not among a group's options"
    :indented_rule => "a line with \"needs\" or \"excludes\" is a rule, so it can't be indented"
    :bad_rule => "expected a rule between two options, such as \"Egg needs Miso\""
    :unknown_option(name) => "no option is called \"{name}\""
    :unknown_group(item) => "no option is called \"{item}\", and it doesn't name a group"
    :ambiguous_option(name, example) =>
      "several options are called \"{name}\", so say which, as in \"{example}\""
    :ambiguous_group(name, example) =>
      "several groups are called \"{name}\", so say which, as in \"any {example}\""
    :ambiguous_list => "this rule can be read in two ways, so reword it, or change a name"
    :all_or_one =>
      "does it need all or one of these? Use only \"and\" for all, or only \"or\" for one. "
        + "An \"and\" list can't have \"any\""
    :rule_on_itself => "a rule has to link two different options"
  }
}
