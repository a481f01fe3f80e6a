fn refusal(text: Str) -> Text {
  _ = parse(text) catch e { return "{e}" }
  "accepted"
}

fn with_dish(fields: Str) -> Text {
  `{"id":"1","dishes":[{"name":"Satay","station":"grill",` + fields + "}]}"
}

test "a dish needs only a name and a station" {
  expect parse(`{"id":"A-7","dishes":[{"name":"Fries","station":"fry"}]}`)
    == Order { id: "A-7", dishes: [Dish { name: "Fries", station: "fry", quantity: 1 }] }
}

test "an allergy note can't get lost on the way in" {
  expect parse(with_dish(`"allergy":"peanuts"`)).dishes[0].allergy == "peanuts"
  expect refusal(with_dish(`"alergy":"peanuts"`)).contains("alergy")
  expect refusal(with_dish(`"allergy":"peanuts","allergy":"egg"`)).contains("allergy")
  expect refusal(with_dish(`"allergy":" "`)).contains("can't be blank")
}

test "an order with nothing to cook is refused" {
  expect refusal(`{"id":"1","dishes":[]}`).contains("must have a dish")
  expect refusal(with_dish(`"quantity":0`)).contains("quantity")
}

test "an id can't be a path" {
  id = each("", "..", "a/b", "a b")
  expect refusal(with_dish(`"quantity":1`).replace(`"1"`, "\"{id}\"")).contains("must be 1 to 64")
}

test "each station is listed once" {
  dishes = ["grill", "fry", "grill"].map(station => Dish { name: "Dish", station })
  expect Order { id: "1", dishes }.stations() == ["grill", "fry"]
}

test "an allergy note that can't be seen is blank" {
  expect refusal(with_dish(`"allergy":"\u200b"`)).contains("can't be blank")
}
