Dish: Lunch Ramen

Broth: pick 1
  Shoyu
  Miso
    Extras: pick any
      Chili oil
      Butter
Toppings: pick any
  Nori
  Corn

Shoyu needs Nori
Miso needs Nori and Chili oil
Corn needs Butter
Corn excludes Miso
