import ./helpers { mistake_in }
import ./parse { parse }

test "an outline becomes nested groups and options" {
  dish = parse("""
    # A comment
    Dish:  Ramen   bowl

    Broth: pick 1
      Miso
        Heat: Pick up to 1
          Hot: very
      Shio
    Toppings: pick any
      Egg
    """)

  expect dish == Dish {
    name: "Ramen bowl",
    options: [
      Option { name: "Miso", group: 0 },
      Option { name: "Hot: very", group: 1 },
      Option { name: "Shio", group: 0 },
      Option { name: "Egg", group: 2 },
    ],
    groups: [
      Group { name: "Broth", owner: none, options: [0, 2], least: 1, most: 1 },
      Group { name: "Heat", owner: 0, options: [1], least: 0, most: 1 },
      Group { name: "Toppings", owner: none, options: [3], least: 0, most: none },
    ],
  }

  expect dish.parent(1) == 0 and dish.parent(2) is none
}

test "limits read back as they were written" {
  limits = each("pick 0", "pick 2", "pick 1 to 2", "pick up to 5", "pick at least 1", "pick any")
  expect parse("Dish: D\nG: {limits}\n a\n b").groups[0].limits_text() == limits
}

test "limits that make no sense are refused" {
  limits = each("", "some", "-1", "2 to 1", "1 to", "1.5", "99999999999999999999")
  expect mistake_in("Dish: D\nG: pick {limits}\n a\n b") == (2, :bad_limits)
}

test "a mistake in the outline is reported with its line" {
  expect mistake_in("") == (1, :no_dish_name)
  expect mistake_in("\nG: pick 1\n a") == (2, :no_dish_name)
  expect mistake_in("Dish:") == (1, :no_dish_name)
  expect mistake_in("Dish: D") == (1, :no_groups)
  expect mistake_in("Dish: D\n: pick 1\n a") == (2, :no_name)
  expect mistake_in("Dish: D\n G: pick 1\n  a") == (2, :bad_indent)
  expect mistake_in("Dish: D\nG: pick 1\n  a\n b") == (4, :bad_indent)
  expect mistake_in("Dish: D\nG: pick 1\n a\n\tb") == (4, :bad_indent)
  expect mistake_in("Dish: D\nEgg") == (2, :expected_group)
  expect mistake_in("Dish: D\nG: pick 1\n a\n  b") == (4, :expected_group)
  expect mistake_in("Dish: D\nG: pick 1\n H: pick 1") == (3, :group_in_group)
  expect mistake_in("Dish: D\nG: pick 1\n egg\n Egg") == (4, :repeated_name("Egg"))
  expect mistake_in("Dish: D\nG: pick 1\n a\nG: pick 1\n b") == (4, :repeated_name("G"))
  expect mistake_in("Dish: D\nG: pick 1\nH: pick 1\n a") == (2, :no_options)
  expect mistake_in("Dish: D\nG: pick 2\n a") == (2, :too_few_options(2, 1))
}
