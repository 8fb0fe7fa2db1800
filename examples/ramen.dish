# A dish with a few planted mistakes.
Dish: House Ramen

Noodle: pick 1
  Thin wheat
  Thick wheat
    Firmness: pick up to 1
      Soft
      Extra firm
  Rice noodle

Broth: pick 1
  Tonkotsu
  Shoyu
  Spicy miso
    Extras: pick any
      Chili oil
      Butter

Protein: pick 1 to 2
  Chashu pork
  Chicken
  Tofu

Toppings: pick up to 4
  Soft egg
  Scallions
  Corn
  Truffle oil

Tonkotsu needs Thin wheat
Tonkotsu excludes Tofu
Spicy miso needs Chili oil
Butter needs Corn
Tonkotsu needs Scallions
Shoyu needs Scallions
Chili oil needs Scallions
Truffle oil needs Tonkotsu
Truffle oil needs Tofu
Rice noodle excludes Chashu pork
