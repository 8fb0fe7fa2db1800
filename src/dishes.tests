// Small dishes that were written by hand, for the tests of the command and of reading a file.

pub const soup = "Dish: Soup\nBroth: pick 1\n Miso\n Shio\n"

pub const bowl = "Dish: Bowl\nProtein: pick 1 to 2\n  Chicken\n  Shrimp\n  Tofu\n"
  + "Extras: pick any\n  Dip\n  Egg\nDiet: pick any\n  Vegan\n"

pub const spoiled_bowl =
  bowl + "Dip needs Chicken or Shrimp\nVegan excludes Chicken, Shrimp and Egg\nDip needs Vegan\n"

pub const vegan_bowl = "Dish: Bowl\nProtein: pick 1\n  Chicken\n  Shrimp\nDiet: pick any\n  Vegan\n"

pub const wings =
  "Dish: Wings\nSauces: pick any\n  Plain\n  Sweet and sour\n  Salt, lime or chili\n"
    + "Sides: pick any\n  Fries\n"

pub const plain_wings =
  "Dish: Wings\nSauces: pick any\n  Plain\n  Barbecue\n  Buffalo\n" + "Plain excludes any Sauces\n"

pub const fries = "Dish: Fries\nSize: pick 1\n  Kids\n  Large\n"
  + "Seasoning: pick any\n  Salt\n  Pepper\n  Salt and pepper\n  Chili\n"

pub const miso_ramen = "Dish: Miso Ramen\nBroth: pick 1\n  Shoyu\n  Miso\n"
  + "    Heat: pick 1 to 2\n      Mild\n      Hot\nToppings: pick any\n  Nori\n  Corn\n"
  + "Shoyu needs Nori\nMiso needs Nori and Hot\n"

pub const two_heats = "Dish: Ramen\nNoodle: pick 1\n  Thin\nBroth: pick 1\n"
  + "  Shoyu\n    Heat: pick up to 1\n      Mild\n      Hot\n"
  + "  Miso\n    Heat: pick 1\n      Mild\n      Hot\nToppings: pick any\n  Kimchi\n  Butter\n"
  + "Miso excludes Miso > Hot\nKimchi needs Miso > Hot\nButter needs Shoyu and Miso\n"

pub const clashing_set =
  "Dish: Set\nSides: pick 2\n  Rice\n  Soup\nDrink: pick any\n  Tea\n" + "Rice excludes Soup\n"

pub const sizes = """
  Dish: D
  Size: pick 1
    Small
    Large
  Side: pick any
    Gyoza
      Size: pick 1
        Large
    Crème brûlée
  """
