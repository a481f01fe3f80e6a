fn some_of(quantity: Total, name: Phrase) -> Item {
  Item { recipe: Recipe { name, station: "grill" }, quantity }
}

test "like dishes are added up, and listed where they first appear" {
  before = [some_of(1, "Burger"), some_of(1, "Satay"), some_of(2, "Steak"), some_of(3, "Burger")]
  after = [some_of(1, "Wings"), some_of(3, "Steak"), some_of(2, "Burger")]
  expect excess(before, after) == [some_of(2, "Burger"), some_of(1, "Satay")]
  expect excess(after, before) == [some_of(1, "Wings"), some_of(1, "Steak")]
}

test "reordering or splitting lines makes no difference" {
  before = [some_of(1, "Satay"), some_of(3, "Burger")]
  after = [some_of(1, "Burger"), some_of(1, "Satay"), some_of(2, "Burger")]
  expect excess(before, after).is_empty() and excess(after, before).is_empty()
}

test "dishes are only alike if they're exactly equal" {
  dish = Dish { name: "Phở", station: "grill", allergy: "egg", notes: ["mild", "hot"] }
  other = each(
    Dish { ..dish, name: "Pho" },
    Dish { ..dish, name: "phở" },
    Dish { ..dish, name: "Phở " },
    Dish { ..dish, station: "fry" },
    Dish { ..dish, allergy: none },
    Dish { ..dish, allergy: "eggs" },
    Dish { ..dish, notes: ["mild"] },
    Dish { ..dish, notes: ["hot", "mild"] },
  )

  expect excess([of_dish(dish)], [of_dish(other)]) == [of_dish(dish)]
}

test "the largest quantities add up exactly" {
  most = of_dish(Dish { name: "Burger", station: "grill", quantity: Int.max_value() })
  expect excess([most, most, most], [some_of(1, "Burger")])
    == [some_of(27_670_116_110_564_327_420, "Burger")]
}
