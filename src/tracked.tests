fn lunch() -> Tracked {
  dishes: List<Dish> = [
    Dish { name: "Burger", station: "grill" },
    Dish { name: "Fries", station: "fry" },
    Dish { name: "Steak", station: "grill" },
  ]

  Tracked.new(Order { id: "41", dishes }, 0, "12:30")
}

test "a station's ticket has just its own dishes" {
  var tracked = lunch()
  expect tracked.send("grill", :original, "expo") is :ticket(chit)
    and chit.dishes.map(dish => dish.recipe.name) == ["Burger", "Steak"]
}

test "an order is settled once every station's ticket has printed" {
  var tracked = lunch()
  for station in ["grill", "fry"] {
    expect not tracked.is_settled()
    _ = tracked.send(station, :original, station)
    tracked.confirm(station, :original, station, true)
  }

  expect tracked.is_settled()
  tracked.cancel()
  expect tracked.is_canceled() and not tracked.is_settled()
}

fn Tracked.change_to(edit self, dishes: order.Dishes) {
  @change(Change { id: "41", change: @next_change(), dishes }, 0, "12:40")
}

fn names(slip: Slip) -> Text {
  :ticket(chit) | :void(chit) | :add(chit) | :cancellation(chit) = slip else return ""
  chit.dishes.map(dish => "{dish.quantity} {dish.recipe.name}").join(", ")
}

test "an unsent ticket lists its dishes as the change does, even if nothing differs" {
  var tracked = lunch()
  tracked.change_to(tracked.order.dishes.reversed())
  expect names(tracked.send("grill", :original, "grill")) == "1 Steak, 1 Burger"
}

test "a void follows the order as it was last changed, and has its change's time" {
  var tracked = lunch()
  _ = tracked.send("grill", :original, "grill")
  tracked.change_to(tracked.order.dishes.reversed())
  tracked.change_to([Dish { name: "Fries", station: "fry" }])
  void = tracked.send("grill", :amendment(0), "grill")
  expect void is :void(chit) and chit.change == 2 and chit.time == "12:40"
  expect names(void) == "1 Steak, 1 Burger"
  expect names(tracked.send("grill", :original, "fry")) == "1 Burger, 1 Steak"
}

test "a station that's new to the order is canceled with just the adds that were sent" {
  var tracked = lunch()
  for name in ["Salad", "Soup"] { tracked.change_to([Dish { name, station: "expo" }]) }
  expect tracked.send("expo", :amendment(0), "expo") is :add(_)
  tracked.cancel()
  expect names(tracked.send("expo", :cancellation, "expo")) == "1 Salad"
}
