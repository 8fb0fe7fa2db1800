// These tests read the diagram as staff do, through picture.tests.
import codec
import sha256
import ./analysis { Finding, analyze }
import ./dish { Item, Rule }
import ./explain { Explanation }
import ./helpers { example_dish, page_of, svg_of }
import ./model
import ./orders { Cause }
import ./paint { Hue, is_dashed, lightness_of, painted }
import ./parse { parse }
import ./picture {
  branch_hues, dish_in, has_filled_arc, link_hues, links_by_number, look_of, mark_for, name_of,
  picture_in, verdicts_in,
}
import ./svg { Element, read_svg }
import ./verdict { Verdict }

// The color of each of the example's rules, once the search has settled it.
const example_hues: List<Hue> = [
  :plain,
  :red,
  :amber,
  :plain,
  :amber,
  :amber,
  :amber,
  :red,
  :red,
  :plain,
]

test "the example's mistakes are marked, their rules are colored, and its exclusions are dashed" {
  picture = picture_in(page_of(example_dish()))
  var marked = List<(Text, Verdict)>()
  options = picture.all("option")
  for at, verdict in verdicts_in(picture) {
    if verdict != :free { marked.push((name_of(options[at]), verdict)) }
  }

  expect marked
    == [("Chili oil", :implied), ("Scallions", :unavoidable), ("Truffle oil", :impossible)]
  expect link_hues(picture) == example_hues
  expect links_by_number(picture).map(link => is_dashed(link.one("wire")))
    == [false, true, false, false, false, false, false, false, false, true]
}

test "with no steps, everything is undecided, and nothing is crossed out or highlighted" {
  picture = picture_in(page_of(example_dish(), steps: 0))
  expect verdicts_in(picture) == List.filled(17, Verdict.undecided)
  expect picture.all("cross").is_empty()
  expect link_hues(picture) == List.filled(10, Hue.plain)
}

test "a low limit never gets an innocent rule highlighted" {
  picture = picture_in(page_of(example_dish(), steps: each(10_000, 14_000, 20_000, 40_000)))
  for at, hue in link_hues(picture) {
    if hue is :red | :amber { expect hue == example_hues[at] }
  }
}

// A link shows which options its rule reaches, but not how they were written.
fn as_linked(dish: Dish) -> Dish {
  model.with_rules(dish, dish.rules.map(rule => {
    items = model.options_of(rule, dish).sorted().map(option => Item.option(option))
    is_single = rule.demand == :one_of and items.size == 1
    Rule { subject: rule.subject, demand: if is_single { :all_of } else { rule.demand }, items }
  }))
}

test "the picture shows the dish that was written" (seed: u32, is_wordy: Bool) {
  dish = if is_wordy { model.wordy_dish(seed) } else { model.namesake_dish(seed) }
  expect dish_in(picture_in(page_of(dish))) == as_linked(dish)
}

test "the example's picture shows the example" {
  dish = example_dish()
  page = page_of(dish)
  expect dish_in(picture_in(page)) == dish and page.one("title").text == "House Ramen"
}

// Returns what an arc's tag says of the picks, without "really" or "exactly".
fn picks_on(tag: Element) -> Text { tag.words().trim_prefix("really ").trim_prefix("exactly ") }

fn range_text(fewest: Int, most: Int) -> Text {
  if fewest == most { "{most}" } else { "{fewest}–{most}" }
}

test "each option's mark and each group's arc agree with trying every order" (seed: u32) {
  dish = model.random_dish(seed)
  picture = picture_in(page_of(dish))
  verdicts = model.true_verdicts(dish)
  expect picture.all("option").map(name_of) == dish.options.map(option => option.name)
  expect links_by_number(picture).size == dish.rules.size
  expect verdicts_in(picture) == verdicts
  expect picture.all("cross").size == verdicts.count(verdict => verdict == :impossible)

  groups = picture.all("group")
  for at, extremes in model.true_extremes(dish) {
    tag = groups[at].one("picks")
    (:exactly(fewest), :exactly(most)) = extremes else {
      expect tag.words() == "never offered" and look_of(tag).outline == :red
      continue
    }

    group = dish.groups[at]
    is_narrower = fewest > group.least or (most < group.options.size and group.most != Size(most))
    expect has_filled_arc(groups[at]) == (most > 1)
    expect picks_on(tag) == range_text(fewest, most)
    expect tag.words().starts_with("really ") == is_narrower
    expect look_of(tag).outline == if is_narrower { Hue.amber } else { Hue.plain }
  }
}

test "at any limit, a mark or a number is true or is shown as undecided" (seed: u32, steps: u16) {
  dish = model.random_dish(seed)
  picture = picture_in(page_of(dish, steps / 8))
  shown = verdicts_in(picture)
  for at, verdict in model.true_verdicts(dish) { expect [verdict, :undecided].has(shown[at]) }

  groups = picture.all("group")
  for at, extremes in model.true_extremes(dish) {
    tag = groups[at].one("picks")
    (settled, unsettled): (Text, List<Text>) = match extremes {
      (:exactly(fewest), :exactly(most)) => {
        expect has_filled_arc(groups[at]) or most <= 1
        (range_text(fewest, most), ["undecided", "{fewest}–?", "?–{most}"])
      }
      else => ("never offered", ["undecided"])
    }

    if look_of(tag) == mark_for(:undecided).1 {
      expect unsettled.has(tag.words())
    } else {
      expect picks_on(tag) == settled
    }
  }
}

test "every line can be seen, and all words stand out from what's behind them" {
  page = page_of(example_dish(), steps: each(0, 10_000_000))
  paper = lightness_of(page.one("paper"), "fill") else panic("the paper is painted")
  for path in page.all("path") {
    if path.attributes.has("stroke-width") { expect path.number("stroke-width") >= 1.0 }
    if path.classes.has("gap") {
      expect lightness_of(path, "stroke") == paper
      continue
    }

    shade = lightness_of(path, "stroke") else lightness_of(path, "fill")
    expect shade is some(lightness) and lightness < paper - 0.1
  }

  rects = page.all("rect")
  for text in page.all("text") {
    behind = rects.last_where(rect => rect.frame().holds(text.frame())) else panic("there's paper")
    expect lightness_of(behind, "fill") is some(ground)
      and lightness_of(text, "fill") is some(ink)
      and (ground - ink).abs() > 0.35
  }
}

// Returns the color that the picture gives to each of `model.separate_rules`.
fn clause_hues(dish: Dish) -> List<Hue> {
  var hues = List<Hue>()
  for at, branches in branch_hues(picture_in(page_of(dish))) {
    options = model.options_of(dish.rules[at], dish).sorted()
    for part in model.written_out(dish.rules[at], dish) {
      own = model.options_of(part, dish)
        .map(option => branches[options.count(other => other < option)])
      expect own.all(hue => hue == own[0])
      hues.push(own[0])
    }
  }

  hues
}

// Whether the verdict's problem is there when the dish has only these of its separate rules.
fn causes_mark(rules: [Size], verdict: Verdict, dish: Dish, option: Size) -> Bool {
  separate = model.separate_rules(dish)
  orders = model.valid_orders(model.with_rules(dish, rules.map(at => separate[at])))
  if model.valid_orders(dish).is_empty() { return orders.is_empty() }
  orders.all(order => model.bears_out(order, verdict, dish, option))
}

fn rules_in(hues: [Hue], wanted: [Hue]) -> List<Size> {
  List.filled_by(hues.size, at => Size(at)).filter(at => wanted.has(hues[at]))
}

test "the red rules alone are enough to cross out the same options" (seed: u32) {
  dish = model.random_dish(seed)
  red = rules_in(clause_hues(dish), [:red]).map(at => Cause.clause(at))
  all_groups = List.filled_by(dish.groups.size, at => Cause.group(at))
  expect model.true_verdicts(model.relaxed(dish, red + all_groups)).map(v => v == :impossible)
    == model.true_verdicts(dish).map(v => v == :impossible)
}

test "red rules cause the crosses, amber ones help to force, and no others do" (seed: u32) {
  dish = model.random_dish(seed, max_options: 7)
  hues = clause_hues(dish)
  expect not hues.has(:violet)
  for option, verdict in model.true_verdicts(dish) {
    if verdict == :free { continue }
    (guilty, others): (List<Hue>, List<Hue>) = if verdict == :impossible {
      ([:red], [:amber, :plain])
    } else {
      ([:red, :amber], [:plain])
    }

    expect causes_mark(rules_in(hues, guilty), verdict, dish, option)
    expect causes_mark(rules_in(hues, others), verdict, dish, option)
      == causes_mark([], verdict, dish, option)
  }
}

test "each red or amber rule makes the difference to a mark of its own color" (seed: u32) {
  dish = model.random_dish(seed, max_options: 7)
  hues = clause_hues(dish)
  verdicts = model.true_verdicts(dish)
  suspects = rules_in(hues, [:red, :amber])
  for rule in suspects {
    marked = List
      .filled_by(verdicts.size, at => Size(at))
      .filter(option => mark_for(verdicts[option]).1.outline == hues[rule])
    expect subsets(suspects.filter(other => other != rule)).any(others => marked.any(option => {
      causes_mark(others + [rule], verdicts[option], dish, option)
        and not causes_mark(others, verdicts[option], dish, option)
    }))
  }
}

fn subsets(items: [Size]) -> List<List<Size>> {
  var sets: List<List<Size>> = [[]]
  for item in items { sets.append(sets.map(set => set + [item])) }
  sets
}

test "a rule that may be spare is violet, unless another option's reason needs it" {
  dish = parse("Dish: D\nG: pick any\n a\n b\na needs b\na excludes b\nb needs a")
  var analysis = analyze(dish, 10_000_000)
  why = Explanation {
    reasons: [[:clause(0), :clause(1), :clause(2)]],
    is_complete: false,
    has_spare_clauses: true,
  }

  analysis.findings[0] = Finding { verdict: :impossible, why: Frozen.of(why) }
  picture = picture_in(painted(read_svg(draw(dish, analysis))))
  expect link_hues(picture) == [:violet, :red, :red]
}

test "writing lists out as separate rules changes no mark, no arc and no branch's color" (
  seed: u32,
) {
  dish = model.random_dish(seed, max_options: 16)
  separate = model.with_rules(dish, model.separate_rules(dish))
  (listed, spelled) = (picture_in(page_of(dish)), picture_in(page_of(separate)))
  expect verdicts_in(listed) == verdicts_in(spelled)
  expect picks_in(listed) == picks_in(spelled)
  expect clause_hues(dish) == clause_hues(separate)
}

fn picks_in(picture: Element) -> List<Text> { picture.all("picks").map(tag => tag.words()) }

test "only the branches that cross out an option are red" {
  picture = picture_in(page_of(parse("""
    Dish: Bowl
    Protein: pick 1 to 2
      Chicken
      Shrimp
      Tofu
    Extras: pick any
      Dip
      Egg
    Diet: pick any
      Vegan
    Dip needs Chicken or Shrimp
    Vegan excludes Chicken, Shrimp, and Egg
    Dip needs Vegan
    """)))

  expect verdicts_in(picture) == [:free, :free, :free, :impossible, :free, :free]
  expect branch_hues(picture) == [[:red, :red], [:red, :red, :plain], [:red]]
}

test "a rule that needs one of several is amber as a whole, and an \"and\" list by its branches" {
  picture = picture_in(page_of(parse("""
    Dish: Ramen
    Broth: pick 1
      Shoyu
      Miso
    Toppings: pick any
      Egg
      Corn
      Nori
    Sides: pick any
      Rice
      Gyoza
    Shoyu needs any Sides
    Rice needs Nori
    Gyoza needs Nori
    Miso needs Corn AND Nori
    """)))

  expect verdicts_in(picture) == [:free, :free, :free, :free, :unavoidable, :free, :free]
  expect branch_hues(picture) == [[:amber, :amber], [:amber], [:amber], [:plain, :amber]]
  expect picks_in(picture) == ["exactly 1", "really 1–3", "0–2"]
}

test "names with separators get one branch each, and a group's own option gets none" {
  picture = picture_in(page_of(parse("""
    Dish: Wings
    Sauces: pick any
      Plain
      Sweet and sour
      Salt, lime or chili
    Sides: pick any
      Fries
    Plain excludes any Sauces
    Fries needs Sweet and sour or Salt, lime or chili
    """)))

  expect verdicts_in(picture) == [:free, :free, :free, :free]
  expect branch_hues(picture) == [[:plain, :plain], [:plain, :plain]]
  expect links_by_number(picture).map(link => link.words()) == ["1", "2 or"]
  expect picks_in(picture) == ["really 0–2", "0–1"]
}

const diets = "Dish: Bowl\nProtein: pick any\n Chicken\n Shrimp\nDiet: pick any\n Vegan\n Halal\n"
  + "Extras: pick any\n Egg\n"

test "an exclusion has a circle at its left option just when it has several branches" {
  (rule, ends): (Str, List<picture.End>) = each(
    ("Vegan excludes Chicken, Shrimp and Egg", [:bar, :bar, :circle, :bar]),
    ("Chicken excludes any Diet", [:circle, :bar, :bar]),
    ("Vegan excludes Egg", [:bar, :bar]),
    ("Vegan excludes Egg, Egg", [:bar, :bar]),
    ("Vegan excludes any Diet", [:bar, :bar]),
    ("Egg needs Chicken and Halal", [:arrowhead, :arrowhead, :dot]),
  )

  page = page_of(parse(diets + rule))
  expect picture.ends_of(links_by_number(picture_in(page))[0]) == ends
  expect page.words().contains("circle") == ends.has(:circle)
}

// The last two tests guard what the others don't read, such as sizes, spacing and shades, against a
// change that nobody meant. If one is meant, look at the new picture, and then update its hash.

test "a dish whose rules each name one option is drawn byte for byte as recorded" {
  expect codec.hex(sha256.sha256(svg_of(example_dish())))
    == "794c13de2da9e0f3a60432d959e82e59c4df3320bfe00b5066bf3641028ec230"
}

test "a dish with lists, but no exclusion that needs a circle, is drawn byte for byte as recorded" {
  rules = "Egg needs Chicken or Shrimp\nHalal needs Chicken and Egg\nVegan excludes Egg, Egg\n"
    + "Chicken excludes any Protein\n"
  expect codec.hex(sha256.sha256(svg_of(parse(diets + rules))))
    == "d05136612c050e35cc5c8733a95b2df07b73e384b2fb7efb045e085ffdfcacb7"
}
