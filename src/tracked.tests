import ./order { Dish }

fn lunch() -> Tracked {
  dishes: List<Dish> = [
    Dish { name: "Burger", station: "grill" },
    Dish { name: "Fries", station: "fry" },
    Dish { name: "Steak", station: "grill" },
  ]

  Tracked.new(Order { id: "41", dishes }, 0, "12:30")
}

test "a station's ticket has just its own dishes" {
  var tracked = lunch()
  expect tracked.send("grill", :original, "expo") is :ticket(chit)
    and chit.dishes.map(dish => dish.recipe.name) == ["Burger", "Steak"]
}

test "an order is settled once every station's ticket has printed" {
  var tracked = lunch()
  for station in ["grill", "fry"] {
    expect not tracked.is_settled()
    _ = tracked.send(station, :original, station)
    tracked.confirm(station, :original, station, true)
  }

  expect tracked.is_settled()
  tracked.cancel()
  expect tracked.is_canceled() and not tracked.is_settled()
}
