# Menu option diagrams

Draws a dish's nested choices as an SVG tree, with its rules linked beneath. It crosses out the
options that can never be ordered, marks those that are secretly compulsory, and says why.

    stet build -o tmp/menu-diagram
    tmp/menu-diagram examples/ramen.dish -o tmp/ramen.svg
    tmp/menu-diagram --limit 15000 < examples/ramen.dish > tmp/hurried.svg

`--limit` is the most steps to spend testing options and groups. The default settles a typical dish
of a thousand options at once, and gives up on a hard one after a few seconds. The exit code is 0 if
a diagram was made, whatever it shows, 1 for a mistake in the dish, 2 for a wrong argument or a file
that can't be read, and 3 if the diagram can't be written.

## Writing a dish

    # A comment has a line to itself.
    Dish: Ramen

    Broth: pick 1
      Shoyu
      Miso
        Heat: pick up to 1
          Mild
          Hot
    Toppings: pick any
      Egg
      Corn

    Corn needs Miso
    Miso > Hot excludes Egg

A group says `pick 2`, `pick 1 to 3`, `pick up to 3`, `pick at least 1` or `pick any`, and has its
options indented below it. A group that's indented below an option is only offered once that option
is picked. A rule isn't indented. If two options share a name, say which with a path, as the last
line does. Case doesn't matter.

## Reading the diagram

| Mark | Meaning |
|-|-|
| Crossed out, "impossible" | No valid order has the option. The rules to blame are red. |
| Gold, "unavoidable" | Every valid order has it. The rules to blame are amber. |
| Pale gold, "forced here" | It can't be left out once the option above it is picked. |
| Dashed violet, "undecided" | The search reached its limit. |
| The tag on an arc | The fewest and the most picks in any valid order that offers the group. It says "really" if that's narrower than written, and `?` for a number that's undecided. |

## What's proved, and what's only tested

These are proved of the solver's answers, for every dish and every limit:
- An option that it calls impossible is in no valid order.
- One that it calls unavoidable is in every valid order, and there is such an order. One that's
  "forced here" is in every valid order that offers it, and some valid orders have it and some don't.
- One that it leaves unmarked can be both taken and left.
- Each number that it gives for a group's fewest or most picks is reached by a valid order, and no
  valid order that offers the group goes past it. A group that it calls "never offered" is offered
  by no valid order.
- Each impossible, unavoidable or forced option has a reason, and the rules and limits in each reason
  are enough to cause that by themselves.

The proofs would allow "undecided" for everything, or a reason that blames every rule. That small
dishes are settled, and that their reasons have nothing to spare, is only tested, against a model
that tries every order. Reading the file, the layout, the wording, and that the SVG shows the
solver's answers are also only tested.
