# Reviews

## 2027-01-07, at def9f17

**No bug found.** Some cases below can still hurt a user, and are for the owner to decide.

### What was tried
- 5,833 random dishes of up to 14 options, with nesting, lists and `any GROUP`, against a new model
  that tries every order. Marks, `--check`'s lines and its exit codes were right, at low limits too,
  and the saved diagram was the printed one. At the default limit, so were arcs, branches, circles
  and "or" labels. The highlighted branches were enough, and no tag hid a box or a link's drop.
- 1,165 dishes with no branching exclusion gave the same bytes as the build before `--check`.
- The example cut short at every character, and 5,000 garbled copies of it: no panic.
- Names with separators, rule words, "Pick", markup, accents, emoji and Hebrew; a rule twice, two
  dishes in a file, `pick 0` and huge counts. One picture was looked at in Chromium.
- `-o` through links, onto the dish, onto a folder and with a write that fails part way; a full or
  closed standard output; the program piped into itself.
- 1,000 options with 400 rules, most of them lists, settle in 0.1 s. A million branches, 50,000
  options and 2,000 levels of nesting each take under 4 s.

### For the owner to decide
Worst first. In 1 to 3, `--check` exits with 0 for a dish that's broken as its author meant it.

1. **A rule that's wrapped onto an indented line loses its tail, which becomes an option.**

       Dish: Bowl
       Protein: pick 1
         Chicken
         Shrimp
       Diet: pick any
         Vegan
       Vegan excludes Chicken
         and Shrimp

   This gets the all-clear, and Diet gains an option "and Shrimp". On one line, the rule gives "Vegan
   can never be ordered" and 4. NOTES.md lets a rule stand anywhere, even among a group's options.
   Should an indented line straight after a rule be refused?
2. **A heading that begins with `#` is a comment, and its options join the group above.**

       Dish: Burger
       Extras: pick any
         Vegan
       # of patties: pick 1
         Single
         Double
       Vegan excludes Single and Double

   This gets the all-clear. With "No. of patties", Vegan can never be ordered. NOTES.md only spares
   `#` before a digit. Should a comment that reads as a heading, with options below it, be refused?
3. **If a top-level group and a nested one share a name, `any GROUP` takes the top-level one without
   asking.**

       Dish: Burger
       Toppings: pick any
         Egg
       Side: pick 1
         Fries
           Toppings: pick 1
             Cheese
             Bacon
       Diet: pick any
         Vegan
       Vegan excludes any Toppings

   Vegan only excludes Egg, and gets no mark. With `any Fries > Toppings`, it can never be ordered.
   README.md says that groups that share a name need a path, but a top-level group's whole path is
   its bare name. Should staff have to say which they mean?
4. **The list of rules can read as a different rule.** With the options "Salt", "Pepper" and "Salt and
   Pepper", README.md says to write `Kids excludes Salt, Pepper`. That's listed as "Kids excludes Salt
   and Pepper", which names the one option that it doesn't exclude. The link and the marks are right.
   NOTES.md asks for that "and". Should the comma stay in such a case?
5. **`-o` replaces a dish that it doesn't know as its input.** `--check -o b.dish a.dish` replaces
   b.dish with a diagram, and `sed 1d a.dish | menu-diagram --check -o a.dish` replaces a.dish, here
   the example without its comment. Should any file that holds a dish be refused?
6. **"Case doesn't matter" fails for Turkish i.** With the option "Acı", `ACI needs Ayran` is refused
   with `no option is called "ACI"`. That's Unicode's default rule. Is it good enough?

Two gaps follow from the owner's earlier answers, and now reach `--check`:
- An indented line with only U+3164, which can't be seen, is an option. So a "pick 2" group with that
  and one real option exits with 0.
- A dish of 40 options that can't be ordered ("pick at least 21" of 20 pairs that exclude each other)
  is all undecided, and exits with 5. A script that only holds back 4 would let it through.
