# Reviews

## 2027-01-07, at def9f17

**No bug found.** Some cases below can still hurt a user, and are for the owner to decide.

### What was tried
- 5,833 random dishes of up to 14 options, with nesting, lists and `any GROUP`, against a new model
  that tries every order. Marks, `--check`'s lines and its exit codes were right, at low limits too,
  and the saved diagram was the printed one. At the default limit, so were arcs, branches, circles
  and "or" labels. The highlighted branches were enough, and no tag hid a box or a link's drop.
- 1,165 dishes with no branching exclusion gave the same bytes as the build before `--check`.
- The example cut short at every character, and 5,000 garbled copies of it: no panic.
- Names with separators, rule words, "Pick", markup, accents, emoji and Hebrew; a rule twice, two
  dishes in a file, `pick 0` and huge counts. One picture was looked at in Chromium.
- `-o` through links, onto the dish, onto a folder and with a write that fails part way; a full or
  closed standard output; the program piped into itself.
- 1,000 options with 400 rules, most of them lists, settle in 0.1 s. A million branches, 50,000
  options and 2,000 levels of nesting each take under 4 s.

### For the owner to decide
Worst first. In 1 to 3, `--check` exits with 0 for a dish that's broken as its author meant it.

1. **A rule that's wrapped onto an indented line loses its tail, which becomes an option.**

       Dish: Bowl
       Protein: pick 1
         Chicken
         Shrimp
       Diet: pick any
         Vegan
       Vegan excludes Chicken
         and Shrimp

   This gets the all-clear, and Diet gains an option "and Shrimp". On one line, the rule gives "Vegan
   can never be ordered" and 4. NOTES.md lets a rule stand anywhere, even among a group's options.
   Should an indented line straight after a rule be refused?
2. **A heading that begins with `#` is a comment, and its options join the group above.**

       Dish: Burger
       Extras: pick any
         Vegan
       # of patties: pick 1
         Single
         Double
       Vegan excludes Single and Double

   This gets the all-clear. With "No. of patties", Vegan can never be ordered. NOTES.md only spares
   `#` before a digit. Should a comment that reads as a heading, with options below it, be refused?
3. **If a top-level group and a nested one share a name, `any GROUP` takes the top-level one without
   asking.**

       Dish: Burger
       Toppings: pick any
         Egg
       Side: pick 1
         Fries
           Toppings: pick 1
             Cheese
             Bacon
       Diet: pick any
         Vegan
       Vegan excludes any Toppings

   Vegan only excludes Egg, and gets no mark. With `any Fries > Toppings`, it can never be ordered.
   README.md says that groups that share a name need a path, but a top-level group's whole path is
   its bare name. Should staff have to say which they mean?
4. **The list of rules can read as a different rule.** With the options "Salt", "Pepper" and "Salt and
   Pepper", README.md says to write `Kids excludes Salt, Pepper`. That's listed as "Kids excludes Salt
   and Pepper", which names the one option that it doesn't exclude. The link and the marks are right.
   NOTES.md asks for that "and". Should the comma stay in such a case?
5. **`-o` replaces a dish that it doesn't know as its input.** `--check -o b.dish a.dish` replaces
   b.dish with a diagram, and `sed 1d a.dish | menu-diagram --check -o a.dish` replaces a.dish, here
   the example without its comment. Should any file that holds a dish be refused?
6. **"Case doesn't matter" fails for Turkish i.** With the option "Acı", `ACI needs Ayran` is refused
   with `no option is called "ACI"`. That's Unicode's default rule. Is it good enough?

Two gaps follow from the owner's earlier answers, and now reach `--check`:
- An indented line with only U+3164, which can't be seen, is an option. So a "pick 2" group with that
  and one real option exits with 0.
- A dish of 40 options that can't be ordered ("pick at least 21" of 20 pairs that exclude each other)
  is all undecided, and exits with 5. A script that only holds back 4 would let it through.

## 2027-01-08, at d682b45

**One small bug found.** This review looked where the one above didn't, whose cases are still open.

### The bug
**An option and its rules silently vanish if its name begins with `#` and a digit other than 0–9.**
This "２" is U+FF12, the full-width digit of Japanese and Chinese text:

    Dish: Lunch
    Set: pick 1
      Plain
      #２ Combo
    Drink: pick 1
      Tea
      Cola
    #２ Combo excludes any Drink

- **Right answer:** `--check` prints "Lunch: Plain is in every order" and "Lunch: #２ Combo can never
  be ordered", and exits with 4, as it does for "#2 Combo". NOTES.md says that a line that begins with
  `#` and a digit isn't a comment, and that every option and every rule is drawn. Nothing limits that
  to 0–9, and names may be in any script.
- **What it did:** it printed only Plain's line, and exited with 0. So it does with Arabic "٢", Persian
  "۲", Devanagari "२" and Thai "๒". The option is missing from the diagram too, and a group that's
  nested in it moves to Plain.

### What was tried
- 2,000 random dishes of 20 to about 200 options, too large for the earlier model: all were settled.
  For 800 of them, writing the lists out and shuffling the rules changed no mark or arc. For 1,849
  findings, the program was run again with rules taken out. The sampled reasons were enough, their
  sampled rules were needed, and removing all of a finding's rules cured it.
- 58 dishes shaped like real ones, such as pizza halves, scoops and boxes. Every option was settled,
  and three dishes had an undecided arc. Thousands of namesakes, 44,850 rules and a rule given 3,000
  times each take under 3 s. With six long diet lists, 2,000 options settle, and 4,000 are all undecided.
- 13,606 dishes with names made of the format's own words gave the same bytes as the build before
  lists. Of 15,000 lists of such names, none that was accepted was listed wrongly.
- 150 dishes at 308 low limits each: no line or exit code contradicted the full search, though a
  slightly higher limit can turn a 4 back into a 5.
- 1,024 mixes of spaces, tabs and no-break spaces as indents; every allowed character from U+00A0 up
  in a name, which gave valid XML; decomposed Korean, Japanese and Vietnamese. Two pictures were
  looked at in Chromium.
- Odd arguments and file names, a named pipe, eight saves to one file at once, and a dish that's
  replaced during its run.

### For the owner to decide
Worst first, numbered on from above. In 7 to 9, `--check` exits with 0 for a dish that's broken as its
author meant it.

7. **A new option can change what an old rule means.** Take a "Sauce: pick 1" and `Dry excludes any
   Sauce`, so that Dry can never be ordered. Once an option is called "Any sauce", the rule only
   excludes that, and the dish gets the all-clear. An option "Ham and cheese" does the same to `Vegan
   excludes Ham and Cheese`. The ticket on lists asked for this. Should it be "two ways" instead?
8. **An indented rule with a slip in its word becomes an option.** Among a group's options,
   `Vegan excludes Egg` is refused for its indent, but `Vegan excludes: Egg` and `Vegan exclude Egg` are
   drawn as options. Should such near misses be refused?
9. **Commenting out a size doesn't remove it.** With the sizes "12 inch" and "#16 inch" in a "pick 1",
   `Stuffed excludes 12 inch` gets the all-clear. With "# 16 inch", Stuffed can never be ordered. Only
   NOTES.md gives the rule on `#` and a digit. Should README.md warn of it?
10. **A dish that can't be ordered hides its other mistakes.** If Rice excludes Soup in a "pick 2" of
    those two, and Tea both needs and excludes Milk, only Rice's rule is red. Remove it, and Tea is
    still impossible. Should the finding tell staff to check the dish again?
11. **Hebrew names are laid out as if in an English sentence.** In "2 ביצים" (2 eggs), the number is
    drawn at the left, where a Hebrew reader meets it last, and a closing "!" comes first. The marks are
    right. Should each name take its own direction?
