// Dishes that were pasted from elsewhere, with line ends and characters that staff can't see.
import ./analysis { analyze }
import ./dish { Dish }
import ./parse { parse }
import ./verdict { Verdict }

const ramen = "Dish: Ramen\nBroth: pick 1\n  Shoyu\n  Miso\nToppings: pick any\n  Corn\n"

fn verdicts(dish: Dish) -> List<Verdict> {
  analyze(dish, 1_000_000).findings.map(finding => finding.verdict)
}

test "a rule after a comment that ends with a lone CR is read" {
  dish = parse("{ramen}Corn needs Miso\n# Allergy\rCorn excludes Miso\n")
  expect dish.rules.size == 2
  expect verdicts(dish) == [:free, :free, :impossible]
}
