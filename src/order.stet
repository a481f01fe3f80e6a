// An order, or a change to one, as a till sends it.
import error
import json { Json }
import unicode
import ./code_page

// An order's id, or the name of a station or a printer. It's safe as the name of a file.
pub type Name = Text where is_name(it), "must be 1 to 64 letters, digits, hyphens or underscores"

pub type Phrase = Text where not unicode.trim(it).is_empty(), "can't be blank"
pub type Quantity = Int where it >= 1
pub type Dishes = List<Dish> where not it.is_empty(), "must have a dish"

pub data Order { id: Name, table: Phrase? = none, dishes: Dishes }

pub data Dish {
  name: Phrase,
  station: Name,
  quantity: Quantity = 1,
  allergy: Phrase? = none,
  notes: List<Phrase> = [],
}

pub Order is Json

pub type ChangeNumber = Int where it >= 1

// The whole order as it should now be. `change` counts the order's changes.
pub data Change { id: Name, change: ChangeNumber, table: Phrase? = none, dishes: Dishes }

pub Change is Json

pub fn Change.order(self) -> Order { Order { id: @id, table: @table, dishes: @dishes } }

// The limit on an order's or a change's JSON, as the till wrote it.
pub const max_bytes = 1 << 20

fn is_name(text: Str) -> Bool {
  1 <= text.size <= 64
    and text.bytes.all(byte => byte is 'a'..='z' | 'A'..='Z' | '0'..='9' | '-' | '_')
}

// An unknown field is refused, since it may be a misspelled allergy.
pub fn parse(text: [u8]) -> Order {
  order = json.decode_strict<Order>(text)
  check_texts(order)
  order
}

pub fn parse_change(text: [u8]) -> Change {
  change = json.decode_strict<Change>(text)
  check_texts(change.order())
  change
}

fn check_texts(order: Order) {
  if order.table is some(table) { check_visible(table, "table") }
  for at, dish in order.dishes {
    check_visible(dish.name, "dishes[{at}].name")
    if dish.allergy is some(allergy) { check_visible(allergy, "dishes[{at}].allergy") }
    for note in dish.notes { check_visible(note, "dishes[{at}].notes") }
  }
}

// This isn't a rule of Phrase, since a saved order that broke it could no longer be read.
fn check_visible(phrase: Phrase, field: Str) {
  if code_page.encode(phrase).all(byte => byte == ' ') {
    fail error.other("{field}: can't be blank, and has only invisible characters")
  }
}

// The stations that have a part in this order, each once.
pub fn Order.stations(self) -> List<Name> {
  claim every dish in @dishes { result.has(dish.station) }
  claim every station in result { @dishes.any(dish => dish.station == station) }

  var stations = List<Name>()
  for dish in @dishes { stations.push_unique(dish.station) }
  stations
}
