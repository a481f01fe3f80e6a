fn refusal(text: Str) -> Text {
  _ = parse(text) catch e { return "{e}" }
  "accepted"
}

fn with_dish(fields: Str) -> Text {
  `{"id":"1","dishes":[{"name":"Satay","station":"grill",` + fields + "}]}"
}

test "a dish needs only a name and a station" {
  expect parse(`{"id":"A-7","dishes":[{"name":"Fries","station":"fry"}]}`)
    == Order { id: "A-7", dishes: [Dish { name: "Fries", station: "fry", quantity: 1 }] }
}

test "an allergy note can't get lost on the way in" {
  expect parse(with_dish(`"allergy":"peanuts"`)).dishes[0].allergy == "peanuts"
  expect refusal(with_dish(`"alergy":"peanuts"`)).contains("alergy")
  expect refusal(with_dish(`"allergy":"peanuts","allergy":"egg"`)).contains("allergy")
  expect refusal(with_dish(`"allergy":" "`)).contains("can't be blank")
}

test "an order with nothing to cook is refused" {
  expect refusal(`{"id":"1","dishes":[]}`).contains("must have a dish")
  expect refusal(with_dish(`"quantity":0`)).contains("quantity")
}

test "an id can't be a path" {
  id = each("", "..", "a/b", "a b")
  expect refusal(with_dish(`"quantity":1`).replace(`"1"`, "\"{id}\"")).contains("must be 1 to 64")
}

test "each station is listed once" {
  dishes = ["grill", "fry", "grill"].map(station => Dish { name: "Dish", station })
  expect Order { id: "1", dishes }.stations() == ["grill", "fry"]
}

test "an allergy note that can't be seen is blank" {
  expect refusal(with_dish(`"allergy":"\u200b"`)).contains("can't be blank")
}

table Field | json: Str {
  table     | `"table":TEXT,"dishes":[{"station":"grill","name":"Satay"}]`
  name      | `"dishes":[{"station":"fry","name":"Fries"},{"station":"grill","name":TEXT}]`
  allergy   | `"dishes":[{"station":"grill","name":"Satay","allergy":TEXT}]`
  note      | `"dishes":[{"station":"grill","name":"Satay","notes":["mild",TEXT]}]`
}

type Piece = space | zero_width_space | joiner | byte_order_mark | variation | other(Char)

test "a text is accepted just if the cook will see something of it" (
  field: Field,
  pieces: List<Piece>,
) {
  text = pieces
    .map(piece => match piece {
      :space => " "
      :zero_width_space => "\u{200b}"
      :joiner => "\u{200d}"
      :byte_order_mark => "\u{feff}"
      :variation => "\u{fe0f}"
      :other(char) => "{char}"
    })
    .join("")

  answer = refusal(`{"id":"1",` + field.json.replace("TEXT", json.encode(text)) + "}")
  if code_page.encode(text).any(byte => byte != ' ') {
    expect answer == "accepted"
  } else {
    expect answer.contains("can't be blank")
  }
}

fn change_refusal(text: Str) -> Text {
  _ = parse_change(text) catch e { return "{e}" }
  "accepted"
}

fn numbered(text: Str, number: Str) -> Text { text.replace(`"1",`, "\"1\",\"change\":{number},") }

test "a change is an order with a number, which starts at 1" {
  text = with_dish(`"quantity":2`)
  change = parse_change(numbered(text, "1"))
  expect change.change == 1 and change.order() == parse(text)
  expect change_refusal(text).contains("change")
  expect change_refusal(numbered(text, each("0", "-1", "null", "1.5", `"1"`))).contains("change")
  expect refusal(numbered(text, "1")).contains("isn't allowed")
}

test "a change has an order's checks" {
  text = with_dish(each(`"alergy":"egg"`, `"allergy":"\u200b"`, `"notes":[" "]`, `"quantity":0`))
  expect refusal(text) != "accepted" and change_refusal(numbered(text, "1")) == refusal(text)
}
