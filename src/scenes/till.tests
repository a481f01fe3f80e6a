// A till for the scenes. Its records aren't the keeper's, so it can send what the keeper refuses.
import json { Json }
import server/scenarios { CommandResult, run_command }

pub data Dish {
  name: Text,
  station: Text,
  quantity: Int = 1,
  allergy: Text? = none,
  notes: List<Text> = [],
}

pub Dish is Json { omits_defaults = true }

// An order, or a change if it has a number.
pub data Message { id: Text, change: Int? = none, table: Text? = none, dishes: List<Dish> }

pub Message is Json

pub fn dish(
  quantity: Int,
  name: Str,
  station: Str = "grill",
  allergy: Str? = none,
  notes: [Str] = [],
) -> Dish {
  Dish { name, station, quantity, allergy, notes: notes.map(note => Text(note)) }
}

pub const fries = dish(1, "Fries", "fry")
pub const steak = dish(1, "Steak")

pub const plain_lunch: List<Dish> = [dish(1, "Satay"), dish(3, "Burger"), fries]

pub fn satay_and_burgers(station: Str) -> List<Dish> {
  [
    dish(1, "Chicken satay", station, allergy: "peanuts and sesame"),
    dish(2, "Burger", station, notes: ["no onion"]),
  ]
}

const usual_dishes = satay_and_burgers("grill")

pub fn send(command: Str, message: Message) -> CommandResult {
  run_command("-k k {command} -", input: json.encode(message))
}

pub fn place(id: Str, dishes: [Dish] = usual_dishes, table: Str? = "7") -> CommandResult {
  send("order", Message { id, table, dishes })
}

pub fn change(id: Str, number: Int, dishes: [Dish], table: Str? = "7") -> CommandResult {
  send("change", Message { id, change: number, table, dishes })
}
