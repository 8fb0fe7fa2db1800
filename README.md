# Menu option diagrams

This command is for the menu staff of a delivery app. They set up a dish with groups of options, such
as its broths and its toppings, and with rules that one option needs or excludes another. Rules that
each look right can combine so that an option can never be ordered, or can never be left out.

The command finds those options. It draws the dish as a tree in an SVG file, marks them, and says
which rules are to blame. It can also print what it finds as text, so that a script can hold back a
bad dish before customers see it.

## Drawing and checking a dish

A dish is a plain text file. This one is examples/lunch.dish:

    Dish: Lunch Ramen

    Broth: pick 1
      Shoyu
      Miso
        Extras: pick any
          Chili oil
          Butter
    Toppings: pick any
      Nori
      Corn

    Shoyu needs Nori
    Miso needs Nori and Chili oil
    Corn needs Butter
    Corn excludes Miso

From the project's folder, build the command and draw the dish:

    stet build -o tmp/menu-diagram
    tmp/menu-diagram examples/lunch.dish -o tmp/lunch.svg

Open tmp/lunch.svg in a browser. The rules are numbered from 1 and linked beneath the tree, and three
options are marked:

- Corn is crossed out, and rules 3 and 4 are red. Corn needs Butter, which only comes with Miso, but
  it also excludes Miso.
- Nori is gold, and rules 1 and 2 are amber. Both broths need Nori, so it's in every order.
- Chili oil is pale gold, since rule 2 forces it on anyone who picks Miso.

To get the same answers as text, add `--check`:

    tmp/menu-diagram --check examples/lunch.dish

That prints these lines, and exits with 4, since an option can never be ordered:

    Lunch Ramen: Chili oil can't be left out once Miso is picked
    Lunch Ramen: Nori is in every order
    Lunch Ramen: Corn can never be ordered

There's a larger dish to try in examples/ramen.dish.

| Argument | What it does |
|-|-|
| `FILE` | It names the dish. Without it, the dish is read from standard input. |
| `-o SVG`, `--out SVG` | It saves the diagram, which is otherwise printed. |
| `--check` | It prints lines of text in place of the diagram. With `-o`, the diagram is saved as well, whatever the check finds. |
| `--limit STEPS` | It sets the most steps to spend testing options and groups. The default is a billion. |

`--check` prints a line for each option that the diagram would mark, in the order of the file. Options
that share a name are given with their paths. If the search reaches its limit on an option, its line
ends with "is undecided". A dish with nothing to report gets one line, which ends with "every option
can be ordered, and none is forced".

`-o` never replaces a dish. It refuses any regular file whose first line, apart from blank lines and
comments, gives a dish's name, whatever mistakes follow. It also refuses `FILE` itself. Other files
are replaced.

## Writing a dish

The file begins with the dish's name, as in `Dish: Lunch Ramen`. Its groups and rules follow.

A group says `pick 2`, `pick 1 to 3`, `pick up to 3`, `pick at least 1` or `pick any`, and has its
options indented below it. A group that's indented below an option is only offered once that option
is picked, as Extras is with Miso.

Case doesn't matter, and blank lines are ignored. A comment has a line to itself, and begins with `#`.

### Writing a rule

A rule isn't indented. It goes on one line, before, between or after the top-level groups. Its left
side is one option, and its right side is an option or a list.

| Rule | An order with the left option has |
|-|-|
| `Corn needs Butter` | Butter too |
| `Corn excludes Miso` | no Miso |
| `Dip needs Chicken, Shrimp or Tofu` | at least one of them |
| `Set needs Rice and Soup` | all of them |
| `Vegan excludes Pork, Egg and Butter` | none of them |
| `Dip needs any Protein` | at least one option of that group |
| `Plain excludes any Toppings` | no option of that group |

If two options share a name, say which with a path, as in `Miso > Butter excludes Nori`.

### Lists in a rule

- Items are separated by a comma, "and", "or", or a comma and then either word.
- An item is an option or `any GROUP`. If groups share a name, say which with a path, as in
  `any Miso > Extras`.
- `any GROUP` means the options directly in that group, except the left option. So Plain may itself
  be a topping.
- After `excludes`, all separators mean the same.
- After `needs`, a list must have "and" or "or", and not both, and an "and" list can't have
  `any GROUP`. Otherwise the message asks whether it needs "all or one".
- An option that's reached twice counts once. Listing the left option, or a group with nothing else,
  is refused, since a rule has to link different options.

Names such as "Sweet and sour" are fine. If the whole right side names an option, it means that
option. Otherwise it must split into known items in exactly one way. With several, the message says
that it can be read in "two ways". Then write `Salt, Pepper` for the two options, or give "Salt and
pepper" a rule of its own. With none, the message quotes the piece where the furthest reading
stopped, up to the next separator.

### Lines that could be misread

An indented line that follows a rule is refused, even with blank lines or comments between them.

To comment out a group, put a `#` on its options too. A comment that ends with a colon, "pick" and
valid limits, such as `# of patties: pick 1`, is refused if the next line is indented deeper. Blank
lines, and comments that are indented deeper, don't count as that line.

A line that begins with `#` and a decimal digit of any script, such as "#2 Combo" or "#２ Combo", isn't
a comment. "²" and "②" aren't decimal digits.

### Pasted text

The file has to be UTF-8. A line ends with LF, CRLF or a lone CR, in any mix. Pasted text can also
bring characters that can't be seen:

| Characters | What happens |
|-|-|
| U+2028, U+2029, and the control characters (U+0000–001F, U+007F–009F) but tab, LF and CR | The file is refused, even for one in a comment. The first is reported with its line, before any other mistake. |
| U+00AD, U+061C, U+200B, U+200E, U+200F, U+202A–202E, U+2060, U+2066–2069 and U+FEFF | They're dropped, so the dish is read and drawn as if they weren't there. |
| U+200C, U+200D and U+FE00–FE0F, which emoji and some scripts need | A name is drawn with them, as the outline has it, but names that differ only by them are the same name. A line with nothing else but white space is blank. |

Any other character counts, even if it can't be seen.

## Reading the diagram

| Mark | Meaning |
|-|-|
| Crossed out, "impossible" | No valid order has the option. The rules to blame are red. |
| Gold, "unavoidable" | Every valid order has it. The rules to blame are amber. |
| Pale gold, "forced here" | It can't be left out once the option above it is picked. |
| Dashed violet, "undecided" | The search reached its limit. |
| The tag on an arc | The fewest and the most picks in any valid order that offers the group. It says "really" if that's narrower than the limits in the group's box, which are as written, and `?` for a number that's undecided. |

Below the picture are the findings, which give the reasons for each mark, the list of rules and a key.

The rules are numbered in the order of the file, and each has one link, with a branch to each option.
A `needs` link has an arrow to each option that's needed. An `excludes` link is dashed, with a bar at
each end. If it has several branches, the left option's end has a circle instead, and that dish's key
explains it: `Vegan excludes Chicken and Shrimp` doesn't say that Chicken excludes Shrimp.

A link that needs just one of several options is labelled "or", and is blamed whole. Any other list is
blamed branch by branch: only the branches to blame are colored, and a reason names only those. The
number, and any stretch that branches share, take the gravest of their colors: red, then amber, then
violet.

The list of rules words a list with commas and a last "and" or "or". Where that would read back as a
different rule, or be refused, the rule is listed as it was written, with single spaces. So beside an
option "Salt and Pepper", `Kids excludes Salt, Pepper` keeps its comma.

## Exit codes

| Code | Meaning |
|-|-|
| 0 | Without `--check`, a diagram was made, whatever it shows. With it, every option can be ordered. Some may be unavoidable or forced, since that may be deliberate. |
| 1 | The dish's file has a mistake. The message gives its line, unless the file isn't UTF-8. |
| 2 | An argument is wrong, the dish's file can't be read, or `-o` would replace a dish. `--check -o -` is wrong, since only one of the two can be printed. |
| 3 | The diagram or the check's lines can't be written. |
| 4 | `--check` found an option that can never be ordered. |
| 5 | `--check` found no impossible option, but one is undecided. A higher `--limit` may settle it. |

A script should hold back a dish that gets 5 as well as one that gets 4, since an undecided option may
be impossible too. If the dish is refused or the diagram can't be saved, no lines are printed.

## Limits

- **The search can give up.** The default limit settles a typical dish of a thousand options at once,
  and gives up on a hard one after a few seconds. A dish of 40 or 50 options can get "undecided" if it
  calls for counting. With 25 pairs of toppings that exclude each other, and a "None" that excludes
  them all, the most picks are undecided. A dish that asks for at least 21 picks from 20 such pairs
  can't be ordered, but all of its options are undecided. Near the limit, a slightly higher one can
  leave undecided an option that a lower one settled.
- **A dish that can't be ordered hides its other mistakes.** Every option is crossed out, but only the
  rules that spoil the whole dish are red. So check it again once those are mended.
- **Some slips get no message,** since the file still reads as a dish:
  - "#16 inch" is an option. To comment it out, write "# 16 inch".
  - If a top-level group and a nested one share a name, the bare name means the top-level one.
  - Adding an option such as "Ham and cheese" or "Any sauce" changes what a rule with that right side
    means.
  - Among a group's options, a line with "exclude" or "excludes:" is just another option. So is a line
    with only an invisible character that "Pasted text" doesn't list, such as U+3164.
- **Case follows Unicode's default rule,** which doesn't suit the Turkish i. So "ACI" isn't "Acı".
- **Letters that look alike still differ.** "Corn" with a Cyrillic "о" isn't "Corn" with a Latin one.
- **Names are laid out left to right,** as if in an English sentence. So a number that begins a Hebrew
  name is drawn at its left, where a reader meets it last.
- **A file that's saved as UTF-16 isn't a dish.** It can't be read as one, and `-o` replaces it.

## What's proved, and what's only tested

The proofs cover the steps between reading and drawing: the dish as it was read, the solver's answers,
and the choice of highlights and of `--check`'s exit code. They hold for every dish and every limit.
That the dish is what the file says, and that the picture, the printed lines and the command's exit
code show those answers, is only tested.

**The dish that's read** agrees with itself. Each option is in exactly one group, nothing is nested
in itself, each group has options enough for its minimum and no maximum below that, and each rule
links an option of the dish to at least one other. No valid order has an option without the one that
it's nested in.

**A rule, once it's read,** allows exactly the orders that the table in "Writing a rule" says.

In the next two lists, each branch of an "and" or `excludes` rule counts as a rule of its own.

**The solver's answers:**
- An option that it calls impossible is in no valid order.
- One that it calls unavoidable is in every valid order, and there is such an order. One that's
  "forced here" is in every valid order that offers it, and some valid orders have it and some don't.
- One that it leaves unmarked can be both taken and left.
- Each number that it gives for a group's fewest or most picks is reached by a valid order, and no
  valid order that offers the group goes past it. A group that it calls "never offered" is offered
  by no valid order.
- Each impossible, unavoidable or forced option has a reason, and the rules and limits in each reason
  are enough to cause that by themselves.

**The choice of rules to highlight:**
- The highlighted rules, with the groups' limits, are enough to cause every cross and every gold or
  pale gold mark. Unless the search for an option's reasons reached its limit, the red rules are
  enough for a cross, and the red and amber ones for a gold or pale gold mark.
- Each red rule plays a part: it's one of a set of rules that, with the groups' limits, makes an
  option or the whole dish impossible to order, and wouldn't without it. In the same way, each amber
  rule plays a part in forcing an option.

**The choice of `--check`'s exit code:**
- It's 0 exactly when the solver calls no option impossible or undecided. Then every option is in some
  valid order.
- It's 4 exactly when the solver calls an option impossible.

The proofs would still allow every file to be refused, "undecided" for everything, or every rule in
violet. They don't say that removing the highlighted rules cures a problem. Nor do they rule out a
crash: indexes and arithmetic are checked at run time.

These are only tested, on examples and on random dishes of up to 30 options:
- **Reading.** A dish that's written out, in any of the format's styles, reads back as the same dish.
  Line ends and invisible characters, put anywhere in such files, do just what "Writing a dish" says.
  Splitting a list agrees with a model that tries every split. A wrapped rule, or a heading that's
  commented out without its options, is refused.
- **Solving.** Against a model that tries every order, small dishes are settled, no reason names a
  group that it could spare, and no further reason is left out. Writing a list out as separate rules
  changes no mark, arc or color.
- **The picture.** Following its lines from box to box gives back the dish, with its limits, its
  arrows, its circles, its branches, its "or" labels and its rules' numbers. With the style sheet
  applied, its marks, arcs and highlights agree with the model on small dishes, branch by branch.
- **The panels.** The list of rules and the key agree with the picture, and the findings are true.
  Each list in the list of rules, copied back into its dish, means the same rule.
- **Saving.** `-o` spares a file just when it begins with a dish's name.
- **The check.** Its lines agree with the model on small dishes, and with the picture at high and low
  limits. On examples, the command prints them, exits with the chosen code and saves the same diagram.
- **The layout.** Everything is on the page, and no box, link, label or word hides another.

The tests read the SVG with a small viewer of their own, and measure words by the program's own
estimate. Where Chromium is installed, a script checks that names fit their boxes in its fonts, for
Latin, Greek, Cyrillic and Hebrew letters, symbols and emoji. Other writing systems aren't checked.
Dishes with thousands of options are only checked for being drawn in full, and for how many marks of
each kind they have.
