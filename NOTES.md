# Notes

## Open questions about the spec
There are none.

## Rules that must always hold
1. An option is crossed out only when no valid order can contain it.
2. An option is marked as unavoidable only when the dish can be ordered, and never without it.
3. The rules and branches that are highlighted for an option really do cause its problem.
4. The numbers on a group's arc are the fewest and the most picks that a customer can really make.
5. When the search gives up, the diagram says "undecided". It never guesses, and an option with no
   mark can really be both taken and left. `--check` doesn't guess either: it only exits with 0 if
   every option is known to be in some valid order.
6. Every option and every rule is drawn, and no box, link or label hides another.
7. No rule is silently lost because of the way that a line ends. Changing all of a file's line ends
   to LF, to CRLF or to CR, or adding dropped characters anywhere within its lines, never changes its
   diagram or its message.
8. A rule allows exactly the orders that README.md's table of rules says. So writing an "and" or
   `excludes` list out as separate rules changes no mark and no arc, where the search settles both.
9. `--check` agrees with the diagram. It calls an option impossible, unavoidable or forced exactly
   when the diagram does, and the diagram that it saves is the same as without it.
10. Saving a diagram never replaces a dish.
11. Each list in the diagram's list of rules, copied back into its dish, means the same rule. A lone
    `any GROUP` counts as a list, so beside an option "Any dip", `Chili needs any Large > Dip` is
    listed as written.

## Other rules that a user would notice

### Reading the outline
- Only the first mistake in a file is reported, and mistakes in the outline come before those in rules.
  A group's options are counted where it ends, so a mistake among them comes before "too few".
- A file that isn't UTF-8 is refused as that, whatever control characters its bytes might stand for.
- A group that asks for more picks than it has options is a mistake. A maximum that's too high isn't.
- The options of a group need different names, and so do groups that are side by side. No group's or
  option's name may contain `>`, and no option's may have the word "needs" or "excludes".
- If a group is called "Sides: Pick 2", then `Dip needs any Sides: Pick 2` is a rule, unless options
  are indented below it. Then it's a group's heading.
- A line is only indented deeper than a comment if its indent begins with the comment's, so a tab
  isn't deeper than a space.
- A CR and an LF with only dropped characters between them end two lines, as an editor shows them.
- The kept characters (U+200C, U+200D and U+FE00–FE0F) are also passed over in an indent, around a
  comment's `#`, and in the format's own words and numbers. A name with nothing else is missing.

### Reading a rule
- A path may leave out steps. If it's the whole path of one option, it means that option.
- A path may pass through a group such as "Dietary needs" or "Step 1: Pick a size". A rule that could
  then be read in two ways is refused, but a reading with one option on each side comes before a list.
- A list is split by its names alone. A split counts towards "two ways" even if it mixes "and" with
  "or", or has a name that needs a path. So does an item that's both an option and `any GROUP`.
- A list with nothing before or after a separator is refused with "a name is missing".

### Marks and reasons
- An option that a group's limits force or forbid alone is marked too, and no rule is blamed for it.
- A rule that both forbids one option and forces another is red.
- If a problem has several causes, each reason has no rule to spare, and reasons are added until
  removing all of their rules would cure it.
- A reason has a phrase for each branch to blame, and words a whole rule as the list of rules does.
  One with more than eight causes gives each rule's number once, with the options of its branches
  unless all of them are to blame.

### The search limit
- No size of dish is refused. What the search can't settle is undecided, and the owner wants no
  stronger solver.
- The limit is shared: finding a first order may use a third of it, and then each option and group
  gets an equal share of what's left. Those that give up share what the others leave, for as long as
  that settles any. `--limit 0` draws the dish with everything undecided.
- Explaining the marks has as many steps again, and at least 100 million, shared in the same way. If
  they run out, the finding says so, and rules that may or may not be needed are violet instead of
  red or amber.

### Links and the list of rules
- A link's number, and its "or", stand between the left option and the nearest branch, on a side
  that has the number's color.
- A rule that reaches only one option doesn't branch. So `Dip needs Egg or Egg` isn't labelled "or",
  and `Vegan excludes Egg, Egg` has a bar at both ends.
- A rule's usual wording gives each item once, in the order written, and after `excludes` its last
  word is always "and". It reads back as the same rule if it asks the same of the same options, so
  `Dip needs Egg or Egg` is listed as "Dip needs Egg".

### `--out` and `--check`
- `--out` spares a dish even if its name, or a comment above that, has a refused character or isn't
  UTF-8. A file that can't be read isn't replaced either, unless it's empty, and the exit code is 3.
- `--check` is only about options. If they're all settled, a group's undecided picks get no line and
  don't change the exit code.
- `--check -o -` is refused before the dish is read. Only `-` is refused: `-o /dev/stdout` prints the
  diagram and then the lines.
- `--check` saves the diagram first, and then prints.
