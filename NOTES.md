# Notes

## Open questions about the spec
- **Are a group's "exact minimum and maximum picks" what staff wrote, or what the rules leave?** The
  diagram shows both. The group's box has what was written, and its arc has the fewest and the most
  picks in any valid order that offers the group.
- **Is a nested option "secretly compulsory" if it's only forced once its parent is picked?** It's
  marked, but in other words than an option that's in every order.
- **Which rules are "responsible" when there are several causes?** Each reason has no rule to spare,
  and reasons are added until removing all of their rules would cure the problem.
- **What is a "modest size"?** No size is refused. The search has a limit on its steps, and what it
  can't settle within that is undecided.

## Rules that must always hold
1. An option is crossed out only when no valid order can contain it.
2. An option is marked as unavoidable only when the dish can be ordered, and never without it.
3. The rules that are highlighted for an option really do cause its problem.
4. The numbers on a group's arc are the fewest and the most picks that a customer can really make.
5. When the search gives up, the diagram says "undecided". It never guesses, and an option with no
   mark can really be both taken and left.
6. Every option and every rule is drawn, and no box or link hides another.
